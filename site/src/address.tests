import test_tabs { css, open_tab }
import ./helpers { ask, perform }
import ./rules/house { honest_cuts }

with test_tabs

test "an address that names no cake gets the first" {
  tab = open_tab("/?cake={each("pie", "0", "-4", "1000000", "9223372036854775807")}")
  expect tab.has_text(css(".footnote"), "This is cake no. 1.")
}

test "after the last cake comes the first" {
  tab = open_tab("/?cake=999999")
  expect tab.has_text(css(".footnote"), "This is cake no. 999999.")
  tab.click("Send for another")
  expect tab.address() == "/?cake=1" and tab.has_text(css(".footnote"), "This is cake no. 1.")
}

test "the next cake has its own address, and starts with no notes" {
  set_time_limit(120s)
  tab = open_tab("/")
  ask(tab, "Olga", :taste)
  perform(tab, honest_cuts)
  tab.click("Next cake")
  expect tab.address() == "/?cake=2" and tab.count(css(".motto.known")) == 0
  expect tab.count(css(".uncut .topping-cherry")) == 13

  tab.click("Call Pip")
  tab.back()
  expect tab.is_visible("A marvel!") and tab.count(css(".served .topping-cherry")) == 10
}
