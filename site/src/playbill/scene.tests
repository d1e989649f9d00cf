import test_tabs { BrowserTab, css, open_tab }
import ../helpers { ask, fill_in, open_quietly, serve, serve_in_order }
import ../rules/house { honest_cuts, usual_order }

with test_tabs

fn outlook(tab: BrowserTab) -> Text { tab.texts(css(".outlook")).join("") }

fn effect(tab: BrowserTab) -> Text { tab.texts(css(".effect")).join("") }

test "the gauges appear with the taste, and follow the knife and the patter" {
  tab = open_tab("/")
  serve(tab, "Olga", 2)
  tab.click("Call Pip")
  expect tab.count(css(".amount")) == 0
  expect outlook(tab) == "You know nobody’s taste, so you’re cutting blind."

  ask(tab, "Pip", :taste)
  expect tab.texts(css(".amount")) == ["2 cherries", "3 cherries", "5 cherries"]
  expect outlook(tab) == "Pip would be jealous. 6 tastes are still a mystery."
  tab.click("Tell a secret")
  expect outlook(tab) == "No trouble, going by your notes. 6 tastes are still a mystery."
  for part in ["bar", "puff"] {
    expect (tab.attribute(css("dd:first-of-type .{part}"), "style") else "").contains("width: 40%")
  }

  tab.type("Knife", "8")
  expect tab.texts(css(".amount")) == ["3 cherries", "3 cherries", "4 cherries"]
}

test "the outlook warns before a known favorite goes to someone else" {
  tab = open_tab("/")
  ask(tab, "Tuppence", :taste)
  tab.click("Call Olga")
  tab.type("Knife", "20")
  expect outlook(tab).starts_with("No trouble")
  tab.click("Wider")
  expect outlook(tab).starts_with("What’s left is too little for Tuppence.")
}

test "the outlook doesn't give away a tattler who hasn't been named" {
  tab = open_tab("/")
  ask(tab, "Olga", :taste)
  serve(tab, "Olga", 1, patter: "Risk a fib")

  // Tuppence tattles, and Mimi doesn't.
  for name in ["Tuppence", "Mimi"] {
    tab.click("Call {name}")
    expect outlook(tab) == "{name} may repeat your fib. 6 tastes are still a mystery."
    expect tab.is_checked("Praise it")
    expect effect(tab)
      == "The slice will seem a quarter bigger. If {name} repeats your earlier fib, no patter will work."
  }

  ask(tab, "Tuppence", :tattler)
  expect outlook(tab).starts_with("Olga would be jealous.")
  expect effect(tab).starts_with("Tuppence is about to repeat your fib")

  // Naming the second tattler clears everyone else.
  ask(tab, "Mimi", :tattler)
  expect outlook(tab).starts_with("No trouble")
  expect effect(tab) == "The slice will seem a quarter bigger."
}

test "a fib is only called safe once both tattlers are known and fed" {
  tab = open_tab("/")
  ask(tab, "Olga", :tattler)
  tab.click("Risk a fib")
  expect effect(tab).ends_with("But Tuppence will repeat it, and spoil all your patter.")
  serve(tab, "Tuppence", 3)
  serve(tab, "Lofty", 9)
  tab.click("Call Pip")
  tab.click("Risk a fib")
  expect effect(tab).ends_with("But if a tattler is served later, all your patter is spoiled.")
  ask(tab, "Pip", :tattler)
  expect effect(tab).ends_with("No tattler is left to repeat it.")
}

test "the last child isn't called safe while they may repeat an earlier fib" {
  set_time_limit(120s)
  tab = open_quietly()
  ask(tab, "Tuppence", :taste)
  serve(tab, "Lofty", 9)

  // The elephant is left for Tuppence, so his tattling is all that there is to warn of.
  for i, name in ["Pip", "Olga", "Presto", "Cinder", "Mimi"] {
    serve(tab, name, 10 + 2 * i, patter: "Risk a fib")
  }

  tab.click("Call Tuppence")
  tab.click("Risk a fib")
  expect effect(tab)
    == "With three fibs or more, none of them will add anything. If Tuppence repeats your earlier fib, no patter will work."
  expect outlook(tab) == "Tuppence may repeat your fib. 6 tastes are still a mystery."
  expect tab.count(css(".calm")) == 0
  tab.click("Cut and serve")
  expect tab.has_text(css(".dialogue"), "Guess what, everybody!")
}

test "a fib that was picked for one child isn't told to the next" {
  tab = open_tab("/")
  tab.click("Call Pip")
  tab.click("Risk a fib")
  tab.click("Call Olga")
  expect tab.is_checked("Praise it")
}

test "the patter that was offered is what's said, and the child answers" {
  tab = open_tab("/")
  tab.click("Call Pip")
  tab.click("Tell a secret")
  expect tab.is_visible("“Psst. I nearly dropped this one just now, and I caught it.”")
  tab.click("Cut and serve")
  said = tab.texts(css(".dialogue li"))
  expect said[0] == "You: Psst. I nearly dropped this one just now, and I caught it."
  expect said[1].starts_with("Pip: Mine’s the biggest!")
}

test "the scene says what one more secret would be worth" {
  tab = open_tab("/")
  for (name, worth) in [
    ("Pip", "twice as big"), ("Lofty", "half as big again"), ("Olga", "None of them"),
  ] {
    tab.click("Call {name}")
    tab.click("Tell a secret")
    expect effect(tab).contains(worth)
    tab.click("Cut and serve")
  }
}

test "the scene says what one more fib would do, and the outlook allows for it" {
  tab = open_quietly()
  ask(tab, "Mimi", :taste)
  serve(tab, "Lofty", 4)

  // Mimi's two slivers match Lofty's four for as long as they seem twice as big.
  for i, (name, worth) in [
    ("Mimi", "The slice will seem unbeatable."),
    ("Pip", "With two fibs about, each of those slices will seem only twice as big."),
    ("Olga", "With three fibs or more, none of them will add anything."),
  ] {
    tab.click("Call {name}")
    tab.type("Knife", "{6 + 2 * i}")
    tab.click("Risk a fib")
    expect effect(tab).starts_with(worth)
    expect outlook(tab).contains("Mimi would be jealous.") == (name == "Olga")
    tab.click("Cut and serve")
  }
}

test "the outlook and the gauges go by a guess, and the outlook says so" {
  tab = open_quietly()
  tab.click("Call Olga")
  fill_in(tab, "Olga", "the heaviest")
  serve(tab, "Pip", 5)
  serve(tab, "Lofty", 9)
  tab.click("Call Olga")
  tab.type("Knife", "11")
  expect outlook(tab)
    == "Olga would be jealous, if you’ve guessed right. 6 tastes are still a mystery."
  expect tab.texts(css(".amount"))[..2] == ["104 grams", "228 grams"]
  tab.type("Knife", "15")
  expect outlook(tab) == "No trouble, if you’ve guessed right. 6 tastes are still a mystery."

  // By her true taste this slice would do, but the outlook mustn't let on.
  fill_in(tab, "Olga", "most cherries")
  expect outlook(tab).starts_with("Olga would be jealous, if you’ve guessed right.")
  expect tab.texts(css(".amount")) == ["1 cherry", "5 cherries", "3 cherries"]
  tab.click("Cut and serve")
  expect tab.count(css(".rope[data-from=olga]")) == 0 and tab.count(css(".rope")) > 0
}

test "a waiting child is warned about by what was guessed, and a told taste needs no hedge" {
  tab = open_quietly()
  tab.click("Call Tuppence")
  fill_in(tab, "Tuppence", "the lion")
  tab.click("Call Olga")
  tab.type("Knife", "11")
  expect outlook(tab).starts_with("No trouble")
  tab.click("Wider")
  expect outlook(tab)
    .starts_with("What’s left is too little for Tuppence, if you’ve guessed right.")

  fill_in(tab, "Olga", "the widest")
  ask(tab, "Tuppence", :taste)
  tab.click("Call Olga")
  tab.type("Knife", "20")
  expect outlook(tab).starts_with("No trouble")
  tab.click("Wider")
  expect outlook(tab) == "What’s left is too little for Tuppence. 5 tastes are still a mystery."
}

fn outlook_at(tab: BrowserTab, cut: Int) -> Text {
  tab.type("Knife", "{cut}")
  outlook(tab)
}

test "at the sixth cut, the outlook names the child who would envy the last slice" {
  set_time_limit(120s)
  tab = open_quietly()
  for child in usual_order { ask(tab, child.called, :taste) }
  serve_in_order(tab, honest_cuts[..5])
  tab.click("Call Cinder")
  for cut in 24..=25 { expect outlook_at(tab, cut) == "Cinder would be jealous." }
  expect tab.texts(css(".amount")) == ["2 candles", "1 candle", "3 candles"]
  tab.click("Tell a secret")
  expect outlook(tab) == "No trouble, going by your notes."
  tab.click("Praise it")
  for cut in 26..=29 {
    expect outlook_at(tab, cut) == "No trouble, going by your notes."
  }

  expect outlook_at(tab, 30) == "What’s left is too little for Mimi."
}

test "at the sixth cut, the outlook also names a child who was served earlier" {
  set_time_limit(120s)
  tab = open_quietly()
  for child in usual_order { ask(tab, child.called, :taste) }
  serve_in_order(tab, [5, 9, 13, 19, 23])
  tab.click("Call Cinder")
  expect outlook_at(tab, 24) == "Olga and Cinder would be jealous."
  expect outlook_at(tab, 25) == "Cinder would be jealous."
  expect outlook_at(tab, 26) == "No trouble, going by your notes."
}

test "envy of the last slice is only foretold from a taste that's known or filled in" {
  tab = open_quietly()
  ask(tab, "Olga", :taste)
  serve_in_order(tab, honest_cuts[..5])
  tab.click("Call Cinder")
  expect outlook_at(tab, 24) == "No trouble, going by your notes. 6 tastes are still a mystery."
  fill_in(tab, "Cinder", "most candles")
  expect outlook(tab)
    == "Cinder would be jealous, if you’ve guessed right. 5 tastes are still a mystery."
}

test "after a fib, the outlook still says that it rests on a guess" {
  tab = open_quietly()
  serve(tab, "Pip", 5, patter: "Risk a fib")
  tab.click("Call Olga")
  fill_in(tab, "Olga", "the longest")
  expect outlook_at(tab, 7)
    == "Olga may repeat your fib. No other trouble, if you’ve guessed right. 6 tastes are still a mystery."
  fill_in(tab, "Olga", "no guess")
  expect outlook(tab)
    == "Olga may repeat your fib. You know nobody’s taste, so you’re cutting blind."
}
