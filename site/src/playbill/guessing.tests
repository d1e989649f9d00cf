import test_tabs { BrowserTab, css, role }
import ../helpers {
  ask, chalk_the_good_plan, chalked, drawn_ropes, fill_in, guesses_on_nameplates, is_in_view, nudge,
  open_on_phone, open_quietly, perform, reckonings, serve, takes_a_question, tally_line,
}

with test_tabs

test "any of the thirteen tastes can be filled in, picked again and cleared" {
  tab = open_quietly()
  tab.click("Call Pip")
  tab.click("Fill in a taste for Pip")
  expect tab.count(role(:option)) == 13 + 1
  tab.press("escape")
  for taste in Taste.all {
    fill_in(tab, "Pip", taste.motto)
    expect tab.texts(css(".child-pip .motto")) == ["wants {taste.motto}?"]
    expect tab.texts(css(".guess")) == ["{taste.motto}?"]
  }

  tab.click("Not yet")
  expect tab.texts(css(".caller small"))[..2] == ["wants… ?", "most bare icing?"]
  expect takes_a_question(tab, "Pip")
  fill_in(tab, "Pip", "no guess")
  tab.reload()
  expect tab.texts(css(".child-pip .motto")) == ["the juggler"] and tab.count(css(".guessed")) == 0
}

test "the keyboard fills in a taste and clears it, and keeps its place" {
  tab = open_quietly()
  tab.click("Call Olga")
  for key in ["tab", "enter", "down", "enter"] { tab.press(key) }
  expect guesses_on_nameplates(tab) == ["wants the heaviest?"]
  expect tab.is_focused("Fill in a taste for Olga")
  for key in ["enter", "home", "enter"] { tab.press(key) }
  expect guesses_on_nameplates(tab).is_empty()
}

test "the child's answer takes the place of a guess, right or wrong, and can't be changed" {
  tab = open_quietly()
  tab.click("Call Presto")
  fill_in(tab, "Presto", each("most stars", "the lion"))
  tab.click("What makes a slice the biggest?")
  expect tab.texts(css("#reply p"))
    == ["Presto: The most stars. It’s how they rank hotels, and it’s how I rank cake."]
  expect tab.texts(css(".child-presto .motto.known")) == ["wants most stars"]
  expect tab.count(css(".guess, .guessed")) == 0

  serve(tab, "Pip", 5)
  tab.click("Cut this cake again")
  tab.reload()
  expect takes_a_question(tab, "Presto") and tab.count(css(".guess, .guessed")) == 0
}

test "a guess moves no rope or knife, earns no question, and doesn't show what Mimi looked at" {
  tab = open_quietly()
  serve(tab, "Olga", 22)
  ask(tab, "Tuppence", :tattler)
  tab.type("Knife", "27")
  (strung, worried) = (drawn_ropes(tab, ".rope"), tab.count(css("[data-mood=worried]")))
  expect strung.has("tuppence>olga")
  for motto in ["the seal", "the elephant", "no guess"] {
    fill_in(tab, "Tuppence", motto)
    expect drawn_ropes(tab, ".rope") == strung and tab.count(css("[data-mood=worried]")) == worried
    expect tab.value("Knife") == "27" and tab.count(css(".glance, .question")) == 0
  }
}

test "a guess stays with its cake, through going back, cutting again and a reload" {
  set_time_limit(120s)
  tab = open_quietly()
  tab.click("Call Olga")
  fill_in(tab, "Olga", "the heaviest")
  perform(tab, [5, 9, 13, 19, 23, 27, 35])
  expect tab.count(css(".earned")) == 4 and tab.has_text(css(".slip"), "Olga")
  tab.click("Go back to that slice")
  expect tab.count(css(".served")) == 2 and guesses_on_nameplates(tab) == ["wants the heaviest?"]
  tab.click("Cut this cake again")
  tab.reload()
  expect tab.texts(css(".child-olga .guessed")) == ["wants the heaviest?"]
  tab.click("Send for another")
  expect guesses_on_nameplates(tab).is_empty()
  tab.back()
  expect guesses_on_nameplates(tab) == ["wants the heaviest?"]
}

test "the plan gives figures by what's filled in there, which costs no question or chalk mark" {
  tab = open_quietly()
  tab.click("Chalk a plan")
  fill_in(tab, "Pip", "most cherries")
  fill_in(tab, "Mimi", "the widest")
  unknown = "Taste unknown."
  expect reckonings(tab) == [
    unknown,
    "1 cherry, against Olga’s 5.",
    unknown,
    unknown,
    "Content with 5 slivers.",
    unknown,
    unknown,
  ]
  expect tab.texts(css("li:has(.reckoning + small) b")) == ["Pip", "Mimi"]
  expect tab.texts(css(".guess")) == ["Taste", "Guess", "Taste", "Taste", "Guess", "Taste", "Taste"]
  expect tally_line(tab) == "With your guesses, 1 content, 1 jealous and 5 unknown."
  expect chalked(tab) == "Olga 5, Pip 10, Cinder 15, Tuppence 20, Mimi 25, Presto 30, Lofty 35"

  tab.click("Rub it out")
  expect tab.texts(css(".caller .guessed")) == ["most cherries?", "the widest?"]
  expect guesses_on_nameplates(tab) == ["wants most cherries?", "wants the widest?"]
  expect takes_a_question(tab, "Pip") and takes_a_question(tab, "Mimi")
}

test "a child who was asked for a spot can have their taste filled in too" {
  tab = open_quietly()
  ask(tab, "Lofty", :spot)
  fill_in(tab, "Lofty", "the longest")
  tab.click("Not yet")
  chalk_the_good_plan(tab)
  expect reckonings(tab)[1] == "Content with 25 centimeters." and tab.texts(css(".flag")) == ["Lo"]
  expect not takes_a_question(tab, "Lofty")
  tab.click("Not yet")
  tab.click("See the plan")
  fill_in(tab, "Lofty", "no guess")
  expect reckonings(tab)[1] == "Taste unknown." and tally_line(tab) == "By your notes, 7 unknown."
  expect tab.texts(css(".flag")) == ["Lo"] and not takes_a_question(tab, "Lofty")
}

test "in the plan, a served child's taste can be filled in, but not one that was told" {
  tab = open_quietly()
  ask(tab, "Mimi", :taste)
  serve(tab, "Pip", 5)
  tab.click("Chalk a plan")
  fill_in(tab, "Pip", "most stars")
  expect reckonings(tab)[0] == "1 star, against Tuppence’s 4."
  expect tab.count(css(".guess")) == 6 and not tab.is_visible("Fill in a taste for Mimi")
}

test "seven right guesses lead to five stars, though the plan doesn't promise them" {
  set_time_limit(120s)
  tab = open_quietly()
  chalk_the_good_plan(tab)
  for (name, motto) in [
    ("Olga", "the heaviest"),
    ("Pip", "most cherries"),
    ("Cinder", "most candles"),
    ("Tuppence", "the elephant"),
    ("Mimi", "the widest"),
    ("Presto", "most stars"),
    ("Lofty", "the longest"),
  ] {
    fill_in(tab, name, motto)
  }

  expect reckonings(tab).count(words => words.starts_with("Content with")) == 7
  expect tally_line(tab) == "All seven are content, if you’ve guessed right."
  expect tab.count(css(".fair")) == 0
  nudge(tab, "Cinder", 3)
  expect reckonings(tab)[6] == "5 slivers, against Olga’s 6 and Cinder’s 7."
  nudge(tab, "Cinder", -3)

  tab.reload()
  expect guesses_on_nameplates(tab).size == 7
  for _ in 0..7 {
    tab.click(css(".caller", showing: "Next in the plan"))
    tab.click("Cut and serve")
  }

  tab.click("Take your bow")
  expect tab.count(css(".earned")) == 5
}

fn is_list_on_screen(tab: BrowserTab) -> Bool {
  options = tab.bounding_boxes(role(:option))
  options.size == 14 and options.all(box => {
    0.0 <= box.x <= 390.0 - box.width and 0.0 <= box.y <= 800.0 - box.height
  })
}

test "on a phone, the whole list is on the screen, and a guess fits its nameplate and the plan" {
  set_time_limit(120s)
  tab = open_on_phone()
  tab.tap("Call Olga")
  tab.tap("Fill in a taste for Olga")
  expect is_list_on_screen(tab)
  tab.tap(role(:option, "the heaviest"))
  tab.click("Not yet")
  tab.click("Chalk a plan")
  tab.tap("Fill in a taste for Lofty")
  expect is_list_on_screen(tab)
  tab.tap(role(:option, "most bare icing"))

  expect guesses_on_nameplates(tab).size == 2 and is_in_view(tab, "ol button, .reckoning")
  expect not tab.bounding_box(css("ul")).overlaps(tab.bounding_box(css(".actions")))
  words = tab.bounding_box(css(".child-lofty .guessed"))
  expect words.height >= 11.0
    and words.width < tab.bounding_box(css(".nameplate.child-lofty .paper")).width
}
