import test_tabs { BrowserTab, css, open_tab }
import ./helpers { ask, fill_in, is_in_view, serve }
import ./rules/cast { Child }

with test_tabs

test "the poster shows the whole house cake" {
  tab = open_tab("/")
  expect tab.texts(css("h1")) == ["Seven Biggest Slices"]
  expect tab.count(css(".uncut .score")) == 34
  expect tab.count(css(".uncut .topping-cherry")) == 10
  expect tab.count(css(".uncut .topping-candle")) == 7
}

test "the notch is named and points clockwise, for as long as there's cake to cut" {
  tab = open_tab("/")
  serve(tab, "Pip", 5)
  expect tab.texts(css(".notch text")) == ["Notch"]
  line = tab.bounding_box(css(".notch-line"))
  (sign, arrow) = (tab.bounding_box(css(".notch rect")), tab.bounding_box(css(".notch .arrow")))
  expect sign.x < line.x < sign.x + sign.width < arrow.x and sign.y < line.y
}

test "seven hopeful children ring the cake" {
  tab = open_tab("/")
  expect tab.texts(css("[data-mood=hopeful] .name"))
    == ["Olga", "Pip", "Cinder", "Tuppence", "Mimi", "Presto", "Lofty"]
}

test "on any screen, the cake and the button that serves it are in view together" {
  (width, height) = each((360, 640), (844, 390), (820, 1180), (1366, 768))
  tab = open_tab("/")
  tab.resize(width, height)
  tab.click("Call Pip")
  expect not tab.overflows_horizontally(css("html"))
    and not tab.overflows_horizontally(css("aside section"))
  for part in [".stage", ".actions .primary"] {
    box = tab.bounding_box(css(part))
    expect box.y >= 0.0 and box.y + box.height <= F64(height)
  }
}

test "after a long squabble, the whole queue is in view, with no button over it" {
  set_time_limit(120s)
  (width, height) = each((390, 800), (360, 640), (1366, 768))
  tab = open_tab("/")
  tab.resize(width, height)
  expect is_in_view(tab, ".caller, .actions button")
  serve(tab, "Olga", 21)
  expect tab.count(css(".dialogue li")) == 5 and is_in_view(tab, ".caller, .actions button")
  bar = tab.bounding_box(css(".actions"))
  expect not tab.bounding_boxes(css(".caller")).any(caller => caller.overlaps(bar))
  expect not tab.bounding_box(css(".yours")).overlaps(tab.bounding_box(css(".foot")))
}

// Whether the scene's controls are in view, and above the bar that serves.
fn can_play_scene(tab: BrowserTab) -> Bool {
  controls = ".guess, .question, .swing, .choices label, .effect"
  (foot, bar) = (tab.bounding_box(css(".foot")), tab.bounding_box(css(".actions")))
  is_in_view(tab, controls)
    and not tab.bounding_boxes(css(controls)).any(control => control.overlaps(bar))
    and not tab.bounding_boxes(css(".question, .swing")).any(control => control.overlaps(foot))
}

test "on a phone, the questions, the knife and the patter are in view together" {
  set_time_limit(120s)
  tab = open_tab("/")
  tab.resize(390, 800)
  tab.click("Call Olga")
  expect can_play_scene(tab)
  fill_in(tab, "Olga", "most bare icing")
  expect can_play_scene(tab)
  tab.click("What makes a slice the biggest?")
  tab.click("Risk a fib")
  expect can_play_scene(tab)
  tab.click("Cut and serve")
  tab.click("Call Lofty")
  tab.click("Tell a secret")
  expect can_play_scene(tab)
}

test "on a phone, names and tastes are big enough to read, and fit their plates" {
  set_time_limit(120s)
  tab = open_tab("/?cake=16")
  tab.resize(390, 800)
  for child in Child.all {
    ask(tab, child.called, :taste)
    plate = tab.bounding_box(css(".nameplate.child-{child.name} .paper"))
    for words in tab.bounding_boxes(css(".nameplate.child-{child.name} text")) {
      expect words.height >= 11.0 and words.width < plate.width
    }
  }
}

test "a double click on a child's button asks no question, and one on serve skips no squabble" {
  set_time_limit(120s)
  tab = open_tab("/")
  tab.resize(1366, 768)

  // Asking for a box moves the test to a real browser, where the second click lands on what's
  // there.
  _ = tab.bounding_box(css(".stage"))
  for _ in 0..7 {
    tab.double_click(css(".caller:first-child"))
    expect tab.count(css(".question")) == 3 and tab.is_checked("Praise it")
    tab.double_click("Cut and serve")
    expect tab.count(css(".dialogue")) == 1
  }
}

test "a double click on Not yet doesn't start the cake again" {
  tab = open_tab("/")
  tab.resize(1366, 768)
  for control in ["Call Pip", "Cut and serve", "Call Olga"] { tab.click(control) }
  not_yet = tab.bounding_box("Not yet")
  tab.double_click("Not yet")
  expect tab.count(css(".served")) == 1
    and tab.bounding_box("Cut this cake again").overlaps(not_yet)
}

test "the band can be silenced, and stays so for the next cake" {
  tab = open_tab("/")
  expect tab.attribute("Sound", "aria-pressed") == "true"
  tab.click("Sound")
  tab.click("Send for another")
  expect tab.attribute("Sound", "aria-pressed") == "false" and tab.address() == "/?cake=2"
}
