import test_tabs { BoundingBox, BrowserTab, css, open_tab, role, wait }
import ./helpers { chalk_the_good_plan, open_on_screen, serve }
import ./rules/notebook { Question }
import ./script/interview { wording_of }

with test_tabs

table Device  | width: Int | height: Int | is_touched: Bool {
  laptop      | 1366       | 768         | false
  phone       | 390        | 800         | true
  short_phone | 390        | 750         | true
}

data Desk { tab: BrowserTab, device: Device }

fn open_on(device: Device) -> Desk {
  tab = open_on_screen(device.width, device.height, device.is_touched)
  tab.set_frame_rate(4)
  tab.set_reduced_motion(true)
  tab.click("Sound")

  // Asking for a box moves the test to a real browser, where a press lands on whatever is there.
  _ = tab.bounding_box(css(".stage"))
  Desk { tab, device }
}

// A finger never comes down twice on just the same spot.
fn Desk.press(self, box: BoundingBox, times: Int) {
  (x, y) = (box.x + box.width / 2.0, box.y + box.height / 2.0)
  if @device.is_touched {
    for i in 0..times {
      @tab.finger_down(css("html"), x + 5.0 * F64(i), y + 5.0 * F64(i))
      @tab.finger_up()
    }
  } else {
    @tab.point_at(css("html"), x, y)
    if times == 2 { return @tab.double_click(css("html")) }
    @tab.pointer_down()
    @tab.pointer_up()
  }
}

fn Desk.double_press(self, target: Str) {
  wait(1s)
  @press(@tab.bounding_box(target), 2)
}

test "a double press on a question asks it, and leaves the knife where it was" {
  set_time_limit(120s)
  (desk, question) = (open_on(each(Device.laptop, :phone)), each(Question.all))
  desk.tab.click("Call Pip")
  desk.double_press(wording_of(question))
  expect desk.tab.count(css(".question")) == 0 and desk.tab.value("Knife") == "5"
}

test "a double click on a question leaves the knife on its chalk mark" {
  set_time_limit(120s)
  desk = open_on(:laptop)
  chalk_the_good_plan(desk.tab)
  serve(desk.tab, "Pip", 5)
  desk.tab.click("Call Lofty")
  desk.double_press("Which bit would suit you?")
  expect desk.tab.texts(css(".flag")) == ["Lo"] and desk.tab.value("Knife") == "9"
}

test "a double click on a taste fills it in, and two quick presses on + both count" {
  set_time_limit(120s)
  desk = open_on(:laptop)
  desk.tab.click("Call Pip")
  desk.tab.click("Fill in a taste for Pip")
  desk.double_press(role(:option, "most candles"))
  expect desk.tab.texts(css(".guess")) == ["most candles?"] and desk.tab.value("Knife") == "5"
  desk.tab.double_click("Wider")
  expect desk.tab.value("Knife") == "7"
}

test "a double tap on a taste fills it in, and two quick taps on + both count" {
  set_time_limit(120s)
  desk = open_on(:phone)
  serve(desk.tab, "Pip", 5)
  desk.tab.click("Call Olga")
  desk.tab.tap("Fill in a taste for Olga")
  desk.double_press(role(:option, "the widest"))
  expect desk.tab.texts(css(".guess")) == ["the widest?"] and desk.tab.value("Knife") == "10"
  desk.double_press("Wider")
  expect desk.tab.value("Knife") == "12"
}

test "the slider takes a press at once beside where a question was, and a moment later under it" {
  set_time_limit(120s)
  desk = open_on(each(Device.laptop, :phone))
  desk.tab.click("Call Pip")
  question = desk.tab.bounding_box("Which bit would suit you?")
  desk.press(question, 1)
  slider = desk.tab.bounding_box("Knife")
  desk.press(BoundingBox { ..slider, width: 4.0 }, 1)
  expect desk.tab.value("Knife") == "1"
  wait(500ms)
  desk.press(question, 1)
  expect desk.tab.value("Knife") == "15"
}

test "a question that's asked by key leaves the slider free to be pressed at once" {
  set_time_limit(120s)
  desk = open_on(:laptop)
  desk.tab.click("Call Pip")
  wait(1s)
  desk.tab.press_in("Which bit would suit you?", "enter")
  expect desk.tab.value("Knife") == "5" and desk.tab.count(css(".shield")) == 0
  desk.press(desk.tab.bounding_box("Knife"), 1)
  expect desk.tab.value("Knife") == "15"
}

// Each kind of control that can bring the slider or the cake under the pointer, and the way to it.
table Control   | selector: Str    | way: List<Text> {
  booth         | ".booth-button"  | []
  queue         | ".caller"        | []
  question      | ".question"      | ["Call Pip"]
  patter        | ".choices label" | ["Call Pip", "Risk a fib"]
  taste         | "[role=option]"  | ["Call Pip", "Fill in a taste for Pip"]
  taste_in_plan | "[role=option]"  | ["Chalk a plan", "Fill in a taste for Mimi"]
}

// Starts from a fresh cake, and returns where the controls are.
fn Desk.go_to(self, control: Control) -> List<BoundingBox> {
  if @tab.is_visible("Not yet") { @tab.click("Not yet") }
  @tab.store(:local, "evening/1", none)
  for step in control.way { @tab.click(step) }
  wait(1s)
  @tab.bounding_boxes(css(control.selector))
}

// The part of a control's place that the slider or the knife's handle has taken, or else all of it.
fn Desk.riskiest_part(self, box: BoundingBox) -> BoundingBox {
  if not @tab.is_visible("Knife") { return box }
  knife = @tab.bounding_boxes(css(".swing input, .grip")).first_where(part => part.overlaps(box))
    else return box
  (x, y) = (max(box.x, knife.x), max(box.y, knife.y))
  BoundingBox {
    x,
    y,
    width: min(box.x + box.width, knife.x + knife.width) - x,
    height: min(box.y + box.height, knife.y + knife.height) - y,
  }
}

fn Desk.screen_after(self, control: Control, box: BoundingBox, times: Int) -> Text {
  _ = @go_to(control)
  @press(box, times)
  screen = @tab.screen()
  if @tab.count(role(:option)) > 0 { @tab.press("escape") }
  screen
}

test "on any screen, a double press does just what a single one does" {
  set_time_limit(300s)
  (desk, control) = (open_on(each(Device.all)), each(Control.all))
  boxes = desk.go_to(control)
  desk.tab.press("escape")
  var differing = List<Int>()
  for i, box in boxes {
    var once = desk.screen_after(control, box, 1)
    aim = desk.riskiest_part(box)
    if aim != box { once = desk.screen_after(control, aim, 1) }
    if desk.screen_after(control, aim, 2) != once { differing.push(i) }
  }

  expect differing == []
}

test "a double click on a child's button asks no question, and one on serve skips no squabble" {
  set_time_limit(120s)
  tab = open_tab("/")
  tab.resize(1366, 768)

  // Asking for a box moves the test to a real browser, where the second click lands on what's
  // there.
  _ = tab.bounding_box(css(".stage"))
  for _ in 0..7 {
    tab.double_click(css(".caller:first-child"))
    expect tab.count(css(".question")) == 3 and tab.is_checked("Praise it")
    tab.double_click("Cut and serve")
    expect tab.count(css(".dialogue")) == 1
  }
}

test "a double click on Not yet doesn't start the cake again" {
  tab = open_tab("/")
  tab.resize(1366, 768)
  for control in ["Call Pip", "Cut and serve", "Call Olga"] { tab.click(control) }
  not_yet = tab.bounding_box("Not yet")
  tab.double_click("Not yet")
  expect tab.count(css(".served")) == 1
    and tab.bounding_box("Cut this cake again").overlaps(not_yet)
}
