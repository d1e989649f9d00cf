import test_tabs { css, open_tab }

with test_tabs

test "the poster shows the whole house cake" {
  tab = open_tab("/")
  expect tab.texts(css("h1")) == ["Seven Biggest Slices"]
  expect tab.count(css(".uncut .score")) == 34
  expect tab.count(css(".uncut .topping-cherry")) == 10
  expect tab.count(css(".uncut .topping-candle")) == 7
}

test "seven hopeful children ring the cake" {
  tab = open_tab("/")
  expect tab.texts(css(".booth[data-mood=hopeful] .name"))
    == ["Olga", "Pip", "Cinder", "Tuppence", "Mimi", "Presto", "Lofty"]
}
