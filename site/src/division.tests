import test_tabs { css }
import ./helpers { ask, chalk_the_good_plan, open_quietly, serve, usual_order }

with test_tabs

test "the chalk names the slices on the stand, and lies under every topping and flag" {
  tab = open_quietly()
  ask(tab, "Mimi", :spot)
  tab.click("Not yet")
  expect tab.count(css(".wedge, .chalked-names text")) == 0
  chalk_the_good_plan(tab)
  expect tab.texts(css(".chalked-names text")) == usual_order and tab.count(css(".divide")) == 6
  expect tab.count(css(".chalk ~ * .topping")) == tab.count(css(".topping:not(.booth *)"))
  expect tab.count(css(".chalked-names ~ .flag")) == 1

  serve(tab, "Olga", 10)
  expect tab.texts(css(".chalked-names text"))
    == ["Pi", "Lo", "Presto", "Tuppence", "Cinder", "Mimi"]

  // The wedge that's chalked is the one that's served.
  wedge = tab.attribute(css(".wedge.child-pip"), "d") else panic("Pip has no wedge")
  tab.click("Call Pip")
  tab.click("Cut and serve")
  expect tab.attribute(css("[data-owner=pip] .icing"), "d") == wedge
}
