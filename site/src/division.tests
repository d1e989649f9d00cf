import test_tabs { css, open_tab }
import ./helpers { open_quietly, perform, serve }
import ./rules/bakery { bake }

with test_tabs

// Of the first 1,500 cakes, no. 46 has the name that reaches highest.
test "the honest division's names are clear of the notch's sign and arrow, and its post meets the cake" {
  set_time_limit(120s)
  number = each(1, 46)
  tab = open_quietly(address: "/?cake={number}")
  for slice in bake(number).honest_carving.slices { serve(tab, slice.owner.called, slice.to) }
  tab.click("Take your bow")
  tab.click("See the honest division")

  (names, signs) =
    (tab.bounding_boxes(css(".honest text")), tab.bounding_boxes(css(".notch rect, .notch .arrow")))
  expect names.size == 7 and signs.size == 2
  expect names.all(name => signs.all(sign => name.y >= sign.y + sign.height))
  (post, line) = (tab.bounding_box(css(".notch .stick")), tab.bounding_box(css(".notch-line")))
  expect (post.y + post.height - line.y).abs() < 6.0 and (post.x - line.x).abs() < 2.0
}

test "after a riot, the honest division can be seen, and then put away" {
  tab = open_tab("/")
  perform(tab, [5, 9, 12, 21, 23, 30, 35])
  tab.click("See the honest division")
  expect tab.count(css(".rope")) == 0 and tab.count(css(".booth[data-mood=smug]")) == 7
  expect tab.texts(css(".verdicts li"))[0] == "Olga wins, with 296 grams."
  expect tab.count(css("[data-owner=tuppence] .topping-elephant")) == 1
  expect tab.texts(css(".honest text"))
    == ["Pip 5", "Lofty 4", "Olga 6", "Presto 4", "Tuppence 4", "Cinder 4", "Mimi 8"]
  expect tab.texts(css(".honest text.child-mimi")) == ["Mimi 8"]
  expect tab.count(css(".honest .wedge")) == 7 and tab.count(css(".notch")) == 1
  expect tab.count(css(".honest .wedge ~ * .topping")) == tab.count(css(".served .topping"))
  tab.click("See your own division")
  expect tab.count(css(".honest, .notch")) == 0
  expect tab.count(css(".rope")) == 6
}
