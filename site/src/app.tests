import test_tabs { BrowserTab, css, open_tab }
import ./helpers { ask, is_in_view, serve }
import ./rules/cast { Child }

with test_tabs

test "the poster shows the whole house cake" {
  tab = open_tab("/")
  expect tab.texts(css("h1")) == ["Seven Biggest Slices"]
  expect tab.count(css(".uncut .score")) == 34
  expect tab.count(css(".uncut .topping-cherry")) == 10
  expect tab.count(css(".uncut .topping-candle")) == 7
}

test "seven hopeful children ring the cake" {
  tab = open_tab("/")
  expect tab.texts(css("[data-mood=hopeful] .name"))
    == ["Olga", "Pip", "Cinder", "Tuppence", "Mimi", "Presto", "Lofty"]
}

test "on any screen, the cake and the button that serves it are in view together" {
  (width, height) = each((360, 640), (844, 390), (820, 1180), (1366, 768))
  tab = open_tab("/")
  tab.resize(width, height)
  tab.click("Call Pip")
  expect not tab.overflows_horizontally(css("html"))
    and not tab.overflows_horizontally(css("aside section"))
  for part in [".stage", ".actions .primary"] {
    box = tab.bounding_box(css(part))
    expect box.y >= 0.0 and box.y + box.height <= F64(height)
  }
}

test "after a long squabble, the whole queue is in view, with no button over it" {
  set_time_limit(120s)
  (width, height) = each((390, 800), (360, 640), (1366, 768))
  tab = open_tab("/")
  tab.resize(width, height)
  expect is_in_view(tab, ".caller, .actions button")
  serve(tab, "Olga", 21)
  expect tab.count(css(".dialogue li")) == 5 and is_in_view(tab, ".caller, .actions button")
  bar = tab.bounding_box(css(".actions"))
  expect not tab.bounding_boxes(css(".caller")).any(caller => caller.overlaps(bar))
  expect not tab.bounding_box(css(".yours")).overlaps(tab.bounding_box(css(".foot")))
}

test "on a phone, names and tastes are big enough to read, and fit their plates" {
  set_time_limit(120s)
  tab = open_tab("/?cake=16")
  tab.resize(390, 800)
  for child in Child.all {
    ask(tab, child.called, :taste)
    plate = tab.bounding_box(css(".nameplate.child-{child.name} .paper"))
    for words in tab.bounding_boxes(css(".nameplate.child-{child.name} text")) {
      expect words.height >= 11.0 and words.width < plate.width
    }
  }
}

test "the band can be silenced, and stays so for the next cake" {
  tab = open_tab("/")
  expect tab.attribute("Sound", "aria-pressed") == "true"
  tab.click("Sound")
  tab.click("Send for another")
  expect tab.attribute("Sound", "aria-pressed") == "false" and tab.address() == "/?cake=2"
}

fn slivers_wide(tab: BrowserTab) -> Int {
  tab.texts(css(".facts li"))[0].cut(' ').0.to_int() else panic("the slice has no width")
}

// The table is README.md's, so it's written out as it stands there.
test "README.md's example earns five stars" {
  set_time_limit(120s)
  tab = open_tab("/")
  rows = [
    ("Pip", 5, "5 cherries"),
    ("Lofty", 4, "25 centimeters"),
    ("Olga", 6, "296 grams"),
    ("Presto", 4, "4 stars"),
    ("Tuppence", 4, "1 elephant"),
    ("Cinder", 4, "4 candles"),
    ("Mimi", 8, "8 slivers"),
  ]

  for (name, slivers, _) in rows {
    tab.click("Call {name}")
    spare = slivers_wide(tab) - slivers
    for _ in 0..spare.abs() {
      tab.click(if spare > 0 { "Thinner" } else { "Wider" })
    }

    tab.click("Cut and serve")
  }

  tab.click("Take your bow")
  expect tab.texts(css(".banner text")).join(" ") == "The eighth marvel of the world"
  expect tab.count(css(".earned")) == 5
  verdicts = tab.texts(css(".verdicts li"))
  expect rows.all(((name, _, amount)) => verdicts.has("{name} wins, with {amount}."))
}
