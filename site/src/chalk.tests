import test_tabs { css, open_tab }
import ./helpers { ask, chalk_the_good_plan, chalked, open_quietly, point, press_on, serve }
import ./rules/house { usual_order }

with test_tabs

test "the chalk names the slices on the stand, and lies under every topping and flag" {
  tab = open_quietly()
  ask(tab, "Mimi", :spot)
  tab.click("Not yet")
  expect tab.count(css(".wedge, .chalked-names text")) == 0
  chalk_the_good_plan(tab)
  expect tab.texts(css(".chalked-names text")) == usual_order.map(child => "{child.called}")
  expect tab.count(css(".divide")) == 6
  expect tab.count(css(".chalk ~ * .topping")) == tab.count(css(".topping:not(.booth *)"))
  expect tab.count(css(".chalked-names ~ .flag")) == 1

  serve(tab, "Olga", 10)
  expect tab.texts(css(".chalked-names text"))
    == ["Pi", "Lo", "Presto", "Tuppence", "Cinder", "Mimi"]

  // The wedge that's chalked is the one that's served.
  wedge = tab.attribute(css(".wedge.child-pip"), "d") else panic("Pip has no wedge")
  tab.click("Call Pip")
  tab.click("Cut and serve")
  expect tab.attribute(css("[data-owner=pip] .icing"), "d") == wedge
}

test "a chalk mark is dragged by its knob, stops short of its neighbors, and stays when let go" {
  tab = open_tab("/")
  serve(tab, "Pip", 5)
  tab.click("Chalk a plan")
  expect tab.count(css(".knob")) == 5
  press_on(tab, ".knob:first-of-type")
  expect chalked(tab).starts_with("Pip 5, Olga 10, Cinder 15,")
  point(tab, 0.5, 0.2)
  expect chalked(tab).starts_with("Pip 5, Olga 6, Cinder 15,")
  point(tab, 0.5, 0.9)
  tab.pointer_up()
  point(tab, 0.9, 0.41)
  expect chalked(tab) == "Pip 5, Olga 14, Cinder 15, Tuppence 20, Mimi 25, Presto 30, Lofty 35"

  tab.click("Back to the queue")
  expect tab.count(css(".knob, .swing-area")) == 0
}
