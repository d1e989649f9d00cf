import test_tabs { css, open_tab }
import ./helpers { open_quietly, perform }
import ./rules/house { honest_cuts }

with test_tabs

test "the widest name of each length stays on the poster" {
  set_time_limit(120s)
  tab = open_tab("/")
  perform(tab, honest_cuts)
  for (width, height) in [(1366, 768), (360, 640)] {
    tab.resize(width, height)
    for length in 1..=20 {
      tab.type("Your name on the poster", "W".repeat(length))
      expect not tab.overflows_horizontally(css("h1"))
    }
  }
}

test "a kept name is cut to fit, and a name or switch that can't be read is ignored" {
  set_time_limit(120s)
  tab = open_quietly()
  perform(tab, honest_cuts)
  for (kept, billed) in [
    (`"Señorita Éclair XVII"`, "Señorita Éclair XVII"),
    (`"Señorita Éclair XVIII"`, "Señorita Éclair XVII"),
    ("7", "The Great Slicini"),
  ] {
    tab.store(:local, "stage-name", kept)
    tab.store(:local, "sound", kept)
    tab.reload()
    expect tab.texts(css("h1")) == [billed] and tab.attribute("Sound", "aria-pressed") == "true"
  }
}
