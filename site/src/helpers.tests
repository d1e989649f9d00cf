import test_tabs { BrowserTab, css, open_blank_tab, open_tab, role, wait }
import ./rules/cast { Child }
import ./rules/house { usual_order }
import ./rules/notebook { Question }
import ./script/interview { wording_of }

// The band is silenced, since its notes would only slow a test down.
pub fn open_quietly(address: Str = "/", browser: Str = "tab") -> BrowserTab {
  tab = open_tab(address, browser: browser)
  tab.click("Sound")
  tab
}

// A touch screen has to be there before the page loads.
pub fn open_on_screen(width: Int, height: Int, is_touched: Bool) -> BrowserTab {
  tab = open_blank_tab()
  if is_touched { tab.add_touch_screen() }
  tab.resize(width, height)
  tab.visit("/")
  tab
}

pub fn open_on_phone() -> BrowserTab { open_on_screen(390, 800, true) }

pub fn takes_a_question(tab: BrowserTab, name: Str) -> Bool {
  tab.click("Call {name}")
  tab.count(css(".question")) == 3
}

pub fn ask(tab: BrowserTab, name: Str, question: Question) {
  tab.click("Call {name}")
  tab.click(wording_of(question))
}

// The child's scene or the plan has to be open.
pub fn fill_in(tab: BrowserTab, name: Str, motto: Str) {
  tab.click("Fill in a taste for {name}")
  tab.click(role(:option, motto))
}

pub fn serve(tab: BrowserTab, name: Str, cut: Int, patter: Str = "Praise it") {
  tab.click("Call {name}")
  if cut < 35 { tab.type("Knife", "{cut}") }
  tab.click(patter)
  tab.click("Cut and serve")
}

// Serves a child for each cut, in the order that suits the house cake, after skipping those who are
// `already_served`. Those who aren't in `said_to` are praised.
pub fn serve_in_order(
  tab: BrowserTab,
  cuts: [Int],
  already_served: Int = 0,
  patter: Str = "Praise it",
  said_to: [Child] = [],
) {
  for i, cut in cuts {
    child = usual_order[already_served + i]
    serve(tab, child.called, cut, patter: if said_to.has(child) { patter } else { "Praise it" })
  }
}

// Serves all seven in that order, and takes a bow.
pub fn perform(tab: BrowserTab, cuts: [Int], patter: Str = "Praise it", said_to: [Child] = []) {
  serve_in_order(tab, cuts, patter: patter, said_to: said_to)
  tab.click("Take your bow")
}

// The ropes that match the selector, each written as "child>plate".
pub fn drawn_ropes(tab: BrowserTab, selector: Str) -> List<Text> {
  var found = List<Text>()
  for child in Child.all {
    for plate in Child.all {
      for _ in 0..tab.count(css("{selector}[data-from={child.name}][data-to={plate.name}]")) {
        found.push("{child.name}>{plate.name}")
      }
    }
  }

  found
}

// The warning beside the knife.
pub fn outlook(tab: BrowserTab) -> Text { tab.texts(css(".outlook")).join("") }

pub fn patter_effect(tab: BrowserTab) -> Text { tab.texts(css(".effect")).join("") }

// The plan that's open, as in "Olga 5, Pip 10, …".
pub fn chalked(tab: BrowserTab) -> Text {
  (names, marks) = (tab.texts(css(".who")), tab.texts(css(".mark b")))
  List.filled_by(names.size, place => "{names[place]} {marks[place]}").join(", ")
}

pub fn reckonings(tab: BrowserTab) -> List<Text> { tab.texts(css(".reckoning")) }

pub fn tally_line(tab: BrowserTab) -> Text { tab.texts(css(".tally")).join("") }

pub fn nudge(tab: BrowserTab, name: Str, slivers: Int) {
  for _ in 0..slivers.abs() {
    tab.click("Move {name}’s mark {if slivers > 0 { "on" } else { "back" }}")
  }
}

// Chalks the house cake's honest division on a whole cake, and leaves the plan open.
pub fn chalk_the_good_plan(tab: BrowserTab) {
  tab.click("Chalk a plan")
  for place, child in usual_order {
    there = tab.texts(css(".who"))[place]
    if there == child.called { continue }
    tab.click("Swap {there}")
    tab.click("Swap {child.called}")
  }

  for (name, slivers) in [("Lofty", -1), ("Presto", -1), ("Tuppence", -2), ("Cinder", -3)] {
    nudge(tab, name, slivers)
  }
}

// Whether there are such parts, and none of them is scrolled out of the playbill.
pub fn is_in_view(tab: BrowserTab, parts: Str) -> Bool {
  (sheet, boxes) = (tab.bounding_box(css("aside section")), tab.bounding_boxes(css(parts)))
  not boxes.is_empty()
    and boxes.all(box => sheet.y <= box.y and box.y + box.height <= sheet.y + sheet.height)
}

pub fn guesses_on_nameplates(tab: BrowserTab) -> List<Text> { tab.texts(css(".motto.guessed")) }

// Points at a place in the swing area, given as shares of its width and height.
pub fn point(tab: BrowserTab, across: F64, down: F64) {
  box = tab.bounding_box(css(".swing-area"))
  tab.point_at(css(".swing-area"), across * box.width, down * box.height)
}

// Presses the middle of something in the picture, whichever unseen control lies over it.
pub fn press_on(tab: BrowserTab, part: Str) {
  // The knife takes a moment to settle, and a press that came sooner would count as a double one.
  wait(1s)
  (stage, box) = (tab.bounding_box(css(".stage")), tab.bounding_box(css(part)))
  tab.point_at(css(".stage"), box.x + box.width / 2.0 - stage.x, box.y + box.height / 2.0 - stage.y)
  tab.pointer_down()
}
