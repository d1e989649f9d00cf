import test_tabs { BrowserTab, css, open_blank_tab, role, wait }
import ./helpers { chalk_the_good_plan, serve }
import ./rules/notebook { Question }
import ./script/interview { wording_of }

with test_tabs

// A laptop is worked by mouse, and a phone by touch.
type Device = laptop | phone

data Desk { tab: BrowserTab, device: Device }

fn open_on(device: Device) -> Desk {
  tab = open_blank_tab()
  if device == :phone { tab.add_touch_screen() }
  if device == :phone { tab.resize(390, 800) } else { tab.resize(1366, 768) }
  tab.visit("/")

  // Asking for a box moves the test to a real browser, where a press lands on whatever is there.
  _ = tab.bounding_box(css(".stage"))
  Desk { tab, device }
}

fn Desk.press_at(self, x: F64, y: F64) {
  if @device == :phone {
    @tab.finger_down(css("html"), x, y)
    @tab.finger_up()
  } else {
    @tab.point_at(css("html"), x, y)
    @tab.pointer_down()
    @tab.pointer_up()
  }
}

fn Desk.double_press(self, target: Str) {
  wait(1s)
  if @device == :laptop { return @tab.double_click(target) }
  box = @tab.bounding_box(target)
  for _ in 0..2 { @press_at(box.x + box.width / 2.0, box.y + box.height / 2.0) }
}

test "a double press on a question asks it, and leaves the knife where it was" {
  set_time_limit(120s)
  (desk, question) = (open_on(each(Device.all)), each(Question.all))
  desk.tab.click("Call Pip")
  desk.double_press(wording_of(question))
  expect desk.tab.count(css(".question")) == 0 and desk.tab.value("Knife") == "5"
}

test "a double click on a question leaves the knife on its chalk mark" {
  set_time_limit(120s)
  desk = open_on(:laptop)
  chalk_the_good_plan(desk.tab)
  serve(desk.tab, "Pip", 5)
  desk.tab.click("Call Lofty")
  desk.double_press("Which bit would suit you?")
  expect desk.tab.texts(css(".flag")) == ["Lo"] and desk.tab.value("Knife") == "9"
}

test "a double click on a taste fills it in, and two quick presses on + both count" {
  set_time_limit(120s)
  desk = open_on(:laptop)
  desk.tab.click("Call Pip")
  desk.tab.click("Fill in a taste for Pip")
  desk.double_press(role(:option, "most candles"))
  expect desk.tab.texts(css(".guess")) == ["most candles?"] and desk.tab.value("Knife") == "5"
  desk.tab.double_click("Wider")
  expect desk.tab.value("Knife") == "7"
}

test "a double tap on a taste fills it in, and two quick taps on + both count" {
  set_time_limit(120s)
  desk = open_on(:phone)
  serve(desk.tab, "Pip", 5)
  desk.tab.click("Call Olga")
  desk.tab.tap("Fill in a taste for Olga")
  desk.double_press(role(:option, "the widest"))
  expect desk.tab.texts(css(".guess")) == ["the widest?"] and desk.tab.value("Knife") == "10"
  desk.double_press("Wider")
  expect desk.tab.value("Knife") == "12"
}
