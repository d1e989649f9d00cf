import test_tabs { css }
import ../helpers {
  ask, chalk_the_good_plan, chalked, fill_in, guesses_on_nameplates, is_in_view, nudge,
  open_on_phone, open_quietly, reckonings, serve, serve_in_order, takes_a_question, tally_line,
}
import ../rules/house { honest_cuts, usual_order }

with test_tabs

const good_plan = "Pip 5, Lofty 9, Olga 15, Presto 19, Tuppence 23, Cinder 27, Mimi 35"
const fair = "This plan is fair. All seven are content."

test "a new plan is even, goes by the notes, and changes nothing else" {
  tab = open_quietly()
  for name in ["Mimi", "Pip"] { ask(tab, name, :taste) }
  expect not tab.is_visible("Chalk a plan")
  tab.click("Not yet")
  tab.click("Chalk a plan")
  expect chalked(tab) == "Olga 5, Pip 10, Cinder 15, Tuppence 20, Mimi 25, Presto 30, Lofty 35"
  unknown = "Taste unknown."
  expect reckonings(tab) == [
    unknown,
    "1 cherry, against Olga’s 5.",
    unknown,
    unknown,
    "Content with 5 slivers.",
    unknown,
    unknown,
  ]
  expect tally_line(tab) == "By your notes, 1 content, 1 jealous and 5 unknown."

  nudge(tab, "Olga", -6)
  expect chalked(tab).starts_with("Olga 1, Pip 10,")
  nudge(tab, "Olga", 10)
  expect chalked(tab).starts_with("Olga 9, Pip 10,")
  expect tab.count(css(".served, .rope")) == 0 and tab.count(css(".uncut .score")) == 34
  expect takes_a_question(tab, "Olga")
}

test "a plan is fair once all seven are known and content, and following it earns five stars" {
  set_time_limit(120s)
  tab = open_quietly()
  for child in usual_order {
    if child != :lofty { ask(tab, child.called, :taste) }
  }

  tab.click("Not yet")
  chalk_the_good_plan(tab)
  expect chalked(tab) == good_plan and tally_line(tab) == "By your notes, 6 content and 1 unknown."
  ask(tab, "Lofty", :taste)
  tab.click("Not yet")
  tab.click("See the plan")
  expect tally_line(tab) == fair
  nudge(tab, "Cinder", 2)
  expect tally_line(tab) == fair and reckonings(tab)[6] == "Content with 6 slivers."
  nudge(tab, "Cinder", 1)
  expect reckonings(tab)[6] == "5 slivers, against Olga’s 6 and Cinder’s 7."
  expect tally_line(tab) == "By your notes, 6 content and 1 jealous."
  nudge(tab, "Cinder", -3)

  tab.reload()
  for child in usual_order {
    tab.click(css(".caller", showing: "Next in the plan"))
    expect tab.is_visible("{child.called} steps up")
    tab.click("Cut and serve")
  }

  tab.click("Take your bow")
  expect tab.count(css(".earned")) == 5 and tab.count(css(".slip")) == 0
}

test "the plan makes way for any slice, which turns to chalk when the cake is cut again" {
  set_time_limit(120s)
  (name, cut, expected) = each(
    ("Olga", 10, "Olga 10, Pip 11, Lofty 12, Presto 19, Tuppence 23, Cinder 27, Mimi 35"),
    ("Mimi", 6, "Mimi 6, Pip 7, Lofty 9, Olga 15, Presto 19, Tuppence 23, Cinder 35"),
  )

  tab = open_quietly()
  chalk_the_good_plan(tab)
  serve(tab, name, cut)
  tab.click("See the plan")
  expect chalked(tab) == expected and tab.count(css("button.who")) == 6
  tab.click("Back to the queue")
  tab.click("Cut this cake again")
  tab.click("See the plan")
  expect chalked(tab) == expected and tab.count(css("button.who")) == 7
  nudge(tab, name, -1)
  expect chalked(tab).starts_with("{name} {cut - 1},")
}

test "served slices are fixed in a plan and have their figures, and outlast its rubbing out" {
  tab = open_quietly()
  ask(tab, "Mimi", :taste)
  ask(tab, "Lofty", :taste)
  serve_in_order(tab, [5, 9, 17])
  tab.click("Chalk a plan")
  expect chalked(tab) == "Pip 5, Lofty 9, Olga 17, Cinder 21, Tuppence 25, Mimi 30, Presto 35"
  expect tab.texts(css("button.who")) == ["Cinder", "Tuppence", "Mimi", "Presto"]
  expect tab.texts(css(".mark:has(button) b")) == ["21", "25", "30"]
  expect reckonings(tab)[1] == "Content with 25 centimeters."
  expect reckonings(tab)[5] == "5 slivers, against Olga’s 8."

  tab.click("Rub it out")
  tab.reload()
  expect tab.is_visible("Chalk a plan") and tab.count(css(".next")) == 0
  expect tab.count(css(".served")) == 3
}

test "the knife starts on a mark only for the child who's next, and one child needs no plan" {
  tab = open_quietly()
  tab.click("Chalk a plan")
  nudge(tab, "Olga", 3)
  tab.click("Call Pip")
  expect tab.value("Knife") == "5"
  tab.click("Call Olga")
  expect tab.value("Knife") == "8"
  tab.click("Not yet")
  tab.click("See the plan")
  tab.click("Rub it out")
  for i, child in usual_order[..6] {
    expect tab.is_visible("Chalk a plan")
    serve(tab, child.called, 5 + 5 * i)
  }

  expect not tab.is_visible("Chalk a plan")
}

test "with one child left, a plan can be seen, guessed in and rubbed out, but not changed" {
  set_time_limit(120s)
  tab = open_quietly()
  chalk_the_good_plan(tab)
  serve_in_order(tab, honest_cuts[..6])
  tab.click("See the plan")
  expect chalked(tab) == good_plan and tab.count(css("button.who, .mark button, .knob")) == 0
  for child in usual_order { fill_in(tab, child.called, "the widest") }
  expect guesses_on_nameplates(tab).size == 7

  tab.click("Rub it out")
  expect tab.is_visible("6 served, 1 to go")
  expect not tab.is_visible("See the plan") and not tab.is_visible("Chalk a plan")
}

test "the keyboard swaps two children, calls off a swap, and moves a mark" {
  tab = open_quietly()
  tab.press_in("Chalk a plan", "enter")
  tab.press_in("Swap Pip", "enter")
  tab.press("escape")
  tab.press_in("Swap Lofty", "enter")
  expect tab.is_visible("Who swaps with Lofty?")
  tab.press_in("Swap Olga", "space")
  expect tab.is_focused("Swap Lofty")
  for key in ["tab", "enter", "enter"] { tab.press(key) }
  expect chalked(tab) == "Lofty 7, Pip 10, Cinder 15, Tuppence 20, Mimi 25, Presto 30, Olga 35"
}

test "on a phone, a plan is all in view and is chalked by touch, and its buttons stay still" {
  set_time_limit(120s)
  tab = open_on_phone()
  for name in ["Olga", "Pip"] { ask(tab, name, :taste) }
  tab.click("Not yet")
  tab.click("Chalk a plan")
  expect is_in_view(tab, "ol button, .reckoning") and not tab.overflows_horizontally(css("ol"))
  expect not tab.bounding_box(css("ul")).overlaps(tab.bounding_box(css(".actions")))

  buttons = tab.bounding_boxes(css("button.who, .mark button"))
  for control in ["Swap Pip", "Swap Mimi", "Move Cinder’s mark on"] { tab.tap(control) }
  area = tab.bounding_box(css(".swing-area"))
  tab.finger_down(css(".swing-area"), 0.75 * area.width, 0.2 * area.height)
  tab.finger_move(css(".swing-area"), 0.48 * area.width, 0.2 * area.height)
  tab.finger_up()
  expect chalked(tab) == "Olga 1, Mimi 10, Cinder 16, Tuppence 20, Pip 25, Presto 30, Lofty 35"
  expect tab.bounding_boxes(css("button.who, .mark button")) == buttons
}
