import test_tabs { css, open_tab }
import ../rules/house { house_evening }
import ./geometry { hub, stage_width }
import ./sponge { placed_toppings }

test "each topping is drawn inside the box that flags keep clear of" with test_tabs {
  tab = open_tab("/")
  stage = tab.bounding_box(css(".stage"))
  scale = stage.width / stage_width
  drawn = tab.bounding_boxes(css(".uncut .topping"))
  placed = placed_toppings(house_evening.cake, 0, 35)
  expect drawn.size == placed.size
  expect Topping.all.all(topping => placed.any(((_, other)) => other == topping))
  for i, (at, _) in placed {
    room = topping_box.placed_at(at).placed_at(hub(house_evening.cake))
    (left, top) = ((drawn[i].x - stage.x) / scale, (drawn[i].y - stage.y) / scale)
    expect room.left() <= left and left + drawn[i].width / scale <= room.right()
    expect room.top() <= top and top + drawn[i].height / scale <= room.bottom()
  }
}
