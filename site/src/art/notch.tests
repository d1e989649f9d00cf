import test_tabs { css, open_tab }
import ../helpers { serve }

with test_tabs

test "the notch is named and points clockwise, for as long as there's cake to cut" {
  tab = open_tab("/")
  serve(tab, "Pip", 5)
  expect tab.texts(css(".notch text")) == ["Notch"]
  line = tab.bounding_box(css(".notch-line"))
  (sign, arrow) = (tab.bounding_box(css(".notch rect")), tab.bounding_box(css(".notch .arrow")))
  expect sign.x < line.x < sign.x + sign.width < arrow.x and sign.y < line.y
}
