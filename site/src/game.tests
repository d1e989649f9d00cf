import test_tabs { css, open_tab }
import ./helpers { open_quietly, perform }
import ./rules/bakery { bake }

with test_tabs

test "an encore brings back the whole cake, with the notes and fresh questions" {
  set_time_limit(120s)
  tab = open_tab("/")
  helpers.ask(tab, "Olga", :taste)
  perform(tab, [5, 9, 12, 21, 23, 30, 35])
  tab.click("See the honest division")
  tab.click("Cut this cake again")
  expect tab.texts(css("h1")) == ["Seven Biggest Slices"]
  expect tab.count(css(".served, .rope, .snapped")) == 0 and tab.count(css(".uncut .score")) == 34
  expect tab.texts(css(".motto.known")) == ["wants the heaviest"]
  tab.click("Call Olga")
  expect tab.count(css(".question")) == 3 and tab.value("Knife") == "5"
}

test "an encore is offered between scenes, from the first slice to the last" {
  served = each(1, 7)
  tab = open_quietly()
  helpers.ask(tab, "Olga", :taste)
  tab.click("Not yet")
  expect not tab.is_visible("Cut this cake again")
  for _ in 0..served {
    tab.click(css(".caller:last-child"))
    expect not tab.is_visible("Cut this cake again")
    tab.click("Cut and serve")
  }

  tab.click("Cut this cake again")
  expect tab.is_focused(css("h2", text: "Roll up! Roll up!"))
  expect not tab.is_visible("Cut this cake again")
  expect tab.count(css(".served, .rope, .snapped")) == 0 and tab.count(css(".uncut .score")) == 34
  expect tab.texts(css(".motto.known")) == ["wants the heaviest"]
  tab.click("Call Olga")
  expect tab.count(css(".question")) == 3 and tab.value("Knife") == "5"
}

test "another cake can be sent for between all scenes, and the first is kept meanwhile" {
  set_time_limit(120s)
  tab = open_quietly()
  for served in 1..=7 {
    tab.click(css(".caller:last-child"))
    tab.click("Cut and serve")
    tab.click("Send for another")
    expect tab.address() == "/?cake=2" and tab.count(css(".served")) == 0
    tab.back()
    expect tab.count(css(".served")) == served
  }
}

test "a baked cake can be won with the page's own controls" {
  set_time_limit(120s)
  number = each(2, 3, 41, 999_999)
  tab = open_tab("/?cake={number}")
  for slice in bake(number).honest_carving.slices {
    helpers.serve(tab, slice.owner.called, slice.to)
  }

  tab.click("Take your bow")
  expect tab.count(css(".earned")) == 5
}

test "random play never breaks the page" {
  set_time_limit(180s)
  open_tab("/?cake=5").run_random_steps(150)
}
