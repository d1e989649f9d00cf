import test_tabs { css, open_tab }
import ../helpers { perform }

with test_tabs

test "the figures give each judge a row, and mark the ropes and what patter hid" {
  tab = open_tab("/")
  perform(tab, [5, 9, 12, 21, 23, 30, 35])
  tab.click("Check the figures")
  expect tab.texts(css("tbody tr:first-child td"))
    == ["Olga in grams", "156", "200", "184", "76", "116", "364", "228"]
  expect tab.texts(css("td .own")) == ["156", "5", "4", "0", "5", "4", "25"]
  expect tab.texts(css("td .coveted")) == ["200", "364", "228", "1", "7", "9"]
  expect tab.texts(css("td .bigger:not(.coveted)")) == ["184"]
  tab.click("Close")
  expect tab.count(css("td")) == 0
}
