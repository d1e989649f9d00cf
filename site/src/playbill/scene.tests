import test_tabs { BrowserTab, css, open_tab }
import ../helpers { fill_in, is_in_view }

with test_tabs

// Whether the scene's controls are in view, and above the bar that serves.
fn can_play_scene(tab: BrowserTab) -> Bool {
  controls = ".guess, .question, .swing, .choices label, .effect"
  (foot, bar) = (tab.bounding_box(css(".foot")), tab.bounding_box(css(".actions")))
  is_in_view(tab, controls)
    and not tab.bounding_boxes(css(controls)).any(control => control.overlaps(bar))
    and not tab.bounding_boxes(css(".question, .swing")).any(control => control.overlaps(foot))
}

test "on a phone, the questions, the knife and the patter are in view together" {
  set_time_limit(120s)
  tab = open_tab("/")
  tab.resize(390, 800)
  tab.click("Call Olga")
  expect can_play_scene(tab)
  fill_in(tab, "Olga", "most bare icing")
  expect can_play_scene(tab)
  tab.click("What makes a slice the biggest?")
  tab.click("Risk a fib")
  expect can_play_scene(tab)
  tab.click("Cut and serve")
  tab.click("Call Lofty")
  tab.click("Tell a secret")
  expect can_play_scene(tab)
}
