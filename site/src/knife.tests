import test_tabs { BrowserTab, css, open_tab }
import ./helpers { point, press_on, serve }
import ./rules/cast { Child }

with test_tabs

fn facts(tab: BrowserTab) -> Text { tab.texts(css(".facts li")).join(", ") }

test "the slice under the knife is described, and then lands on the child's plate" {
  tab = open_tab("/")
  tab.click("Call Pip")
  expect facts(tab) == "5 slivers wide (1 bare), 22 cm long, 200 g, 5 cherries, 1 star"
  tab.click("Thinner")
  tab.click("Thinner")
  expect facts(tab) == "3 slivers wide (0 bare), 20 cm long, 108 g, 3 cherries, 1 star"
  tab.click("Cut and serve")
  expect tab.count(css("[data-owner=pip] .topping-cherry")) == 3
  expect tab.count(css(".uncut .topping-cherry")) == 7
  expect tab.is_visible("1 served, 6 to go")

  tab.click("Pip’s plate: 3 slivers wide (0 bare), 20 cm long, 108 g, 3 cherries, 1 star")
  expect tab.is_visible("1 served, 6 to go")
}

test "the knife leaves a sliver for everyone" {
  tab = open_tab("/")
  tab.click("Call Olga")
  tab.type("Knife", "29")
  tab.click("Wider")
  expect tab.value("Knife") == "29"
  tab.click("Cut and serve")
  tab.click("Call Pip")
  expect tab.is_visible("There’s only a sliver left for each child.")
  expect facts(tab) == "1 sliver wide (0 bare), 14 cm long, 19 g, 1 cherry"
}

test "a child who is sent back gets no cake" {
  tab = open_tab("/")
  tab.click("Call Mimi")
  tab.click("Not yet")
  expect tab.count(css(".queue button")) == 7 and tab.count(css(".served")) == 0
}

test "the knife follows a drag until it's let go, and stays out of what has been served" {
  tab = open_tab("/")
  serve(tab, "Pip", 5)
  tab.click("Call Olga")
  point(tab, 0.9, 0.41)
  tab.pointer_down()
  expect tab.value("Knife") == "9"
  point(tab, 0.5, 0.2)
  expect tab.value("Knife") == "6"
  point(tab, 0.1, 0.41)
  tab.pointer_up()
  point(tab, 0.5, 0.8)
  expect tab.value("Knife") == "26"
}

test "the knife points at its cut, and the tinted wedge is the one that's served" {
  tab = open_tab("/")
  serve(tab, "Pip", 5)
  tab.click("Call Olga")
  tab.type("Knife", "14")
  expect (tab.attribute(css(".knife"), "style") else "").contains("144deg")
  tinted = tab.attribute(css(".marked"), "d") else panic("nothing is tinted")
  tab.click("Cut and serve")
  expect tab.attribute(css("[data-owner=olga] .icing"), "d") == tinted
}

test "a press on Olga's name calls her up, and leaves the knife where it was" {
  tab = open_tab("/")
  tab.click("Call Mimi")
  tab.type("Knife", "12")
  press_on(tab, ".child-olga .motto")
  tab.pointer_up()
  expect (tab.texts(css("h2")), tab.value("Knife")) == (["Olga steps up"], "12")
}

test "the knife can be dragged by its knob where the cake is longest" {
  tab = open_tab("/")
  tab.click("Call Mimi")
  tab.type("Knife", "7")
  press_on(tab, ".knife circle")
  point(tab, 0.5, 0.9)
  tab.pointer_up()
  expect tab.value("Knife") == "17"
}

test "in a scene, a press on any child, their plate or their name calls them up" {
  set_time_limit(180s)
  tab = open_tab("/")
  tab.click("Call Lofty")

  // Here the knife's handle is between two booths.
  tab.type("Knife", "18")
  for part in ["figure", "well", "name", "motto"] {
    for child in Child.all {
      press_on(tab, ".stage .child-{child.name} .{part}")
      tab.pointer_up()
      expect (tab.texts(css("h2")), tab.value("Knife")) == (["{child.called} steps up"], "18")
    }
  }
}

test "wherever the knife stands, a press on its knob takes hold of it there" {
  set_time_limit(180s)
  tab = open_tab("/?cake={each(1, 3)}")
  tab.click("Call Mimi")
  var missed = List<Int>()
  for cut in 1..=29 {
    tab.type("Knife", "{cut}")
    press_on(tab, ".knife circle")
    if tab.count(css(".held")) == 0 or tab.value("Knife") != "{cut}" { missed.push(cut) }
    tab.pointer_up()
  }

  expect missed == []
}
