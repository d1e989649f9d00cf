import test_tabs { BrowserTab, css, open_tab, role }
import ../helpers { ask, drawn_ropes, fill_in, open_quietly, serve, takes_a_question }

with test_tabs

fn on_nameplates(tab: BrowserTab) -> List<Text> { tab.texts(css(".motto.guessed")) }

test "any of the thirteen tastes can be filled in, picked again and cleared" {
  tab = open_quietly()
  tab.click("Call Pip")
  tab.click("Fill in a taste for Pip")
  expect tab.count(role(:option)) == 13 + 1
  tab.press("escape")
  for taste in Taste.all {
    fill_in(tab, "Pip", taste.motto)
    expect tab.texts(css(".child-pip .motto")) == ["wants {taste.motto}?"]
    expect tab.texts(css(".guess")) == ["{taste.motto}?"]
  }

  tab.click("Not yet")
  expect tab.texts(css(".caller small"))[..2] == ["wants… ?", "most bare icing?"]
  expect takes_a_question(tab, "Pip")
  fill_in(tab, "Pip", "no guess")
  tab.reload()
  expect tab.texts(css(".child-pip .motto")) == ["the juggler"] and tab.count(css(".guessed")) == 0
}

test "the keyboard fills in a taste and clears it, and keeps its place" {
  tab = open_quietly()
  tab.click("Call Olga")
  for key in ["tab", "enter", "down", "enter"] { tab.press(key) }
  expect on_nameplates(tab) == ["wants the heaviest?"]
  expect tab.is_focused("Fill in a taste for Olga")
  for key in ["enter", "home", "enter"] { tab.press(key) }
  expect on_nameplates(tab).is_empty()
}

test "the child's answer takes the place of a guess, right or wrong, and can't be changed" {
  tab = open_quietly()
  tab.click("Call Presto")
  fill_in(tab, "Presto", each("most stars", "the lion"))
  tab.click("What makes a slice the biggest?")
  expect tab.texts(css("#reply p"))
    == ["Presto: The most stars. It’s how they rank hotels, and it’s how I rank cake."]
  expect tab.texts(css(".child-presto .motto.known")) == ["wants most stars"]
  expect tab.count(css(".guess, .guessed")) == 0

  serve(tab, "Pip", 5)
  tab.click("Cut this cake again")
  tab.reload()
  expect takes_a_question(tab, "Presto") and tab.count(css(".guess, .guessed")) == 0
}

test "a guess moves no rope or knife, earns no question, and doesn't show what Mimi looked at" {
  tab = open_quietly()
  serve(tab, "Olga", 22)
  ask(tab, "Tuppence", :tattler)
  tab.type("Knife", "27")
  (strung, worried) = (drawn_ropes(tab, ".rope"), tab.count(css("[data-mood=worried]")))
  expect strung.has("tuppence>olga")
  for motto in ["the seal", "the elephant", "no guess"] {
    fill_in(tab, "Tuppence", motto)
    expect drawn_ropes(tab, ".rope") == strung and tab.count(css("[data-mood=worried]")) == worried
    expect tab.value("Knife") == "27" and tab.count(css(".glance, .question")) == 0
  }
}

test "a guess stays with its cake, through going back, cutting again and a reload" {
  set_time_limit(120s)
  tab = open_quietly()
  tab.click("Call Olga")
  fill_in(tab, "Olga", "the heaviest")
  helpers.perform(tab, [5, 9, 13, 19, 23, 27, 35])
  expect tab.count(css(".earned")) == 4 and tab.has_text(css(".slip"), "Olga")
  tab.click("Go back to that slice")
  expect tab.count(css(".served")) == 2 and on_nameplates(tab) == ["wants the heaviest?"]
  tab.click("Cut this cake again")
  tab.reload()
  expect tab.texts(css(".child-olga .guessed")) == ["wants the heaviest?"]
  tab.click("Send for another")
  expect on_nameplates(tab).is_empty()
  tab.back()
  expect on_nameplates(tab) == ["wants the heaviest?"]
}

test "two tabs share their guesses, and one doesn't end a scene in the other" {
  (first, second) = (open_quietly(), open_tab("/"))
  first.click("Call Pip")
  second.click("Call Mimi")
  fill_in(first, "Pip", "most cherries")
  fill_in(second, "Mimi", "the widest")
  for tab in [first, second] {
    expect on_nameplates(tab) == ["wants most cherries?", "wants the widest?"]
  }

  expect first.is_visible("Pip steps up") and second.is_visible("Mimi steps up")
}
