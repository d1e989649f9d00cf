import test_tabs { BrowserTab, css, open_tab }
import ../helpers { ask, fill_in, open_quietly, outlook, patter_effect, serve, serve_in_order }
import ../rules/house { honest_cuts, usual_order }

with test_tabs

fn outlook_at(tab: BrowserTab, cut: Int) -> Text {
  tab.type("Knife", "{cut}")
  outlook(tab)
}

test "the gauges appear with the taste, and follow the knife and the patter" {
  tab = open_tab("/")
  serve(tab, "Olga", 2)
  tab.click("Call Pip")
  expect tab.count(css(".amount")) == 0
  expect outlook(tab) == "You know nobody’s taste, so you’re cutting blind."

  ask(tab, "Pip", :taste)
  expect tab.texts(css(".amount")) == ["2 cherries", "3 cherries", "5 cherries"]
  expect outlook(tab) == "Pip would be jealous. 6 tastes are still a mystery."
  tab.click("Tell a secret")
  expect outlook(tab) == "No trouble, going by your notes. 6 tastes are still a mystery."
  for part in ["bar", "puff"] {
    expect (tab.attribute(css("dd:first-of-type .{part}"), "style") else "").contains("width: 40%")
  }

  tab.type("Knife", "8")
  expect tab.texts(css(".amount")) == ["3 cherries", "3 cherries", "4 cherries"]
}

test "the outlook warns before a known favorite goes to someone else" {
  tab = open_tab("/")
  ask(tab, "Tuppence", :taste)
  tab.click("Call Olga")
  tab.type("Knife", "20")
  expect outlook(tab).starts_with("No trouble")
  tab.click("Wider")
  expect outlook(tab).starts_with("What’s left is too little for Tuppence.")
}

test "the outlook doesn't give away a tattler who hasn't been named" {
  tab = open_tab("/")
  ask(tab, "Olga", :taste)
  serve(tab, "Olga", 1, patter: "Risk a fib")

  // Tuppence tattles, and Mimi doesn't.
  for name in ["Tuppence", "Mimi"] {
    tab.click("Call {name}")
    expect outlook(tab) == "{name} may repeat your fib. 6 tastes are still a mystery."
    expect tab.is_checked("Praise it")
    expect patter_effect(tab)
      == "The slice will seem a quarter bigger. If {name} repeats your earlier fib, no patter will work."
  }

  ask(tab, "Tuppence", :tattler)
  expect outlook(tab).starts_with("Olga would be jealous.")
  expect patter_effect(tab).starts_with("Tuppence is about to repeat your fib")

  // Naming the second tattler clears everyone else.
  ask(tab, "Mimi", :tattler)
  expect outlook(tab).starts_with("No trouble")
  expect patter_effect(tab) == "The slice will seem a quarter bigger."
}

test "the outlook and the gauges go by a guess, and the outlook says so" {
  tab = open_quietly()
  tab.click("Call Olga")
  fill_in(tab, "Olga", "the heaviest")
  serve(tab, "Pip", 5)
  serve(tab, "Lofty", 9)
  tab.click("Call Olga")
  tab.type("Knife", "11")
  expect outlook(tab)
    == "Olga would be jealous, if you’ve guessed right. 6 tastes are still a mystery."
  expect tab.texts(css(".amount"))[..2] == ["104 grams", "228 grams"]
  tab.type("Knife", "15")
  expect outlook(tab) == "No trouble, if you’ve guessed right. 6 tastes are still a mystery."

  // By her true taste this slice would do, but the outlook mustn't let on.
  fill_in(tab, "Olga", "most cherries")
  expect outlook(tab).starts_with("Olga would be jealous, if you’ve guessed right.")
  expect tab.texts(css(".amount")) == ["1 cherry", "5 cherries", "3 cherries"]
  tab.click("Cut and serve")
  expect tab.count(css(".rope[data-from=olga]")) == 0 and tab.count(css(".rope")) > 0
}

test "a waiting child is warned about by what was guessed, and a told taste needs no hedge" {
  tab = open_quietly()
  tab.click("Call Tuppence")
  fill_in(tab, "Tuppence", "the lion")
  tab.click("Call Olga")
  tab.type("Knife", "11")
  expect outlook(tab).starts_with("No trouble")
  tab.click("Wider")
  expect outlook(tab)
    .starts_with("What’s left is too little for Tuppence, if you’ve guessed right.")

  fill_in(tab, "Olga", "the widest")
  ask(tab, "Tuppence", :taste)
  tab.click("Call Olga")
  tab.type("Knife", "20")
  expect outlook(tab).starts_with("No trouble")
  tab.click("Wider")
  expect outlook(tab) == "What’s left is too little for Tuppence. 5 tastes are still a mystery."
}

test "at the sixth cut, the outlook names the child who would envy the last slice" {
  set_time_limit(120s)
  tab = open_quietly()
  for child in usual_order { ask(tab, child.called, :taste) }
  serve_in_order(tab, honest_cuts[..5])
  tab.click("Call Cinder")
  for cut in 24..=25 { expect outlook_at(tab, cut) == "Cinder would be jealous." }
  expect tab.texts(css(".amount")) == ["2 candles", "1 candle", "3 candles"]
  tab.click("Tell a secret")
  expect outlook(tab) == "No trouble, going by your notes."
  tab.click("Praise it")
  for cut in 26..=29 {
    expect outlook_at(tab, cut) == "No trouble, going by your notes."
  }

  expect outlook_at(tab, 30) == "What’s left is too little for Mimi."
}

test "at the sixth cut, the outlook also names a child who was served earlier" {
  set_time_limit(120s)
  tab = open_quietly()
  for child in usual_order { ask(tab, child.called, :taste) }
  serve_in_order(tab, [5, 9, 13, 19, 23])
  tab.click("Call Cinder")
  expect outlook_at(tab, 24) == "Olga and Cinder would be jealous."
  expect outlook_at(tab, 25) == "Cinder would be jealous."
  expect outlook_at(tab, 26) == "No trouble, going by your notes."
}

test "envy of the last slice is only foretold from a taste that's known or filled in" {
  tab = open_quietly()
  ask(tab, "Olga", :taste)
  serve_in_order(tab, honest_cuts[..5])
  tab.click("Call Cinder")
  expect outlook_at(tab, 24) == "No trouble, going by your notes. 6 tastes are still a mystery."
  fill_in(tab, "Cinder", "most candles")
  expect outlook(tab)
    == "Cinder would be jealous, if you’ve guessed right. 5 tastes are still a mystery."
}

test "after a fib, the outlook still says that it rests on a guess" {
  tab = open_quietly()
  serve(tab, "Pip", 5, patter: "Risk a fib")
  tab.click("Call Olga")
  fill_in(tab, "Olga", "the longest")
  expect outlook_at(tab, 7)
    == "Olga may repeat your fib. No other trouble, if you’ve guessed right. 6 tastes are still a mystery."
  fill_in(tab, "Olga", "no guess")
  expect outlook(tab)
    == "Olga may repeat your fib. You know nobody’s taste, so you’re cutting blind."
}

test "at the sixth cut, the outlook allows for an earlier secret that a new one would weaken" {
  set_time_limit(120s)
  tab = open_quietly()
  for child in usual_order { ask(tab, child.called, :taste) }
  serve_in_order(tab, [5, 9, 13, 19, 21], patter: "Tell a secret", said_to: [:olga])
  tab.click("Call Cinder")
  expect outlook_at(tab, 22) == "Cinder would be jealous."

  // Olga's 204 grams would seem 306 instead of 408, against the last slice's 336.
  tab.click("Tell a secret")
  expect outlook(tab) == "Olga and Cinder would be jealous."
}

test "only the sentence that names a guessed child is hedged" {
  set_time_limit(120s)
  tab = open_quietly()
  ask(tab, "Cinder", :taste)
  serve_in_order(tab, honest_cuts[..5])
  tab.click("Call Mimi")
  fill_in(tab, "Mimi", "the widest")
  rest = "What’s left is too little for Cinder. 5 tastes are still a mystery."
  expect outlook_at(tab, 28) == "Mimi would be jealous, if you’ve guessed right. {rest}"
  expect outlook_at(tab, 29) == rest
}

test "the warning says that it rests on a guess just when it does, whatever else it says" {
  // Olga has a plate, and Mimi waits. Either may be guessed, and so may Pip, who is never named.
  guessed: List<Child> =
    each([], [Child.olga], [Child.mimi], [Child.pip], [Child.olga, :mimi, :pip])
  forecast = Forecast {
    scales: none,
    jealous: each([], [Child.olga]),
    shortchanged: each([], [Child.mimi]),
    unknown: each([], [Child.lofty, :presto]),
    guessed,
    suspect: each(none, Child.cinder),
  }

  named = forecast.jealous + forecast.shortchanged
  rests_on_guess = if named.is_empty() {
    not guessed.is_empty()
  } else {
    named.any(child => guessed.has(child))
  }

  words = warning(forecast)
  expect words.contains("if you’ve guessed right") == rests_on_guess
  expect words.contains("may repeat your fib") == (forecast.suspect is not none)
  expect words.contains("No trouble") == (named.is_empty() and forecast.suspect is none)
}
