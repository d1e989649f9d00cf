import random
import test_tabs { css, open_tab }
import ../helpers { ask, open_quietly, outlook, patter_effect, serve }
import ../rules/bakery { bake }

// Holds what's said of a patter to what serving it does.
fn check_promise(show: Show, child: Child, patter: Patter) {
  said = effect(show, child, patter)
  after = show.after_serving(child, show.carving.even_cut(), patter)
  is_warned =
    ["is about to repeat", "repeats"].any(words => said.contains("{child.called} {words}"))
  if after.exposure != show.exposure { expect is_warned }
  if not show.has_fibbed() { expect not is_warned }
  if said.contains("is about to repeat") { expect after.exposure is not none }
  if said.contains("No tattler is left") {
    expect after.exposure is none
    expect not after.carving.waiting.any(later => show.evening.tattlers.has(later))
  }
}

test "on any night, no fib comes out unwarned, and one that's called safe is" (
  number: u8,
  seed: Int,
) {
  set_time_limit(120s)
  var show = Show(bake(number)), rng = random.new(seed)
  for next in rng.sample(Child.all, 7) {
    if rng.below(4) == 0 { expect show.ask(next, :tattler) }
    for child in show.carving.waiting {
      for patter in Patter.all { check_promise(show, child, patter) }
    }

    expect show.serve(next, show.carving.even_cut(), Patter.all[rng.below(3)])
  }
}

test "a fib is only called safe once both tattlers are known and fed" with test_tabs {
  tab = open_tab("/")
  ask(tab, "Olga", :tattler)
  tab.click("Risk a fib")
  expect patter_effect(tab).ends_with("But Tuppence will repeat it, and spoil all your patter.")
  serve(tab, "Tuppence", 3)
  serve(tab, "Lofty", 9)
  tab.click("Call Pip")
  tab.click("Risk a fib")
  expect patter_effect(tab)
    .ends_with("But if a tattler is served later, all your patter is spoiled.")
  ask(tab, "Pip", :tattler)
  expect patter_effect(tab).ends_with("No tattler is left to repeat it.")
}

test "the last child isn't called safe while they may repeat an earlier fib" with test_tabs {
  set_time_limit(120s)
  tab = open_quietly()
  ask(tab, "Tuppence", :taste)
  serve(tab, "Lofty", 9)

  // The elephant is left for Tuppence, so his tattling is all that there is to warn of.
  for i, name in ["Pip", "Olga", "Presto", "Cinder", "Mimi"] {
    serve(tab, name, 10 + 2 * i, patter: "Risk a fib")
  }

  tab.click("Call Tuppence")
  tab.click("Risk a fib")
  expect patter_effect(tab)
    == "With three fibs or more, none of them will add anything. If Tuppence repeats your earlier fib, no patter will work."
  expect outlook(tab) == "Tuppence may repeat your fib. 6 tastes are still a mystery."
  expect tab.count(css(".calm")) == 0
  tab.click("Cut and serve")
  expect tab.has_text(css(".dialogue"), "Guess what, everybody!")
}

test "a fib that was picked for one child isn't told to the next" with test_tabs {
  tab = open_tab("/")
  tab.click("Call Pip")
  tab.click("Risk a fib")
  tab.click("Call Olga")
  expect tab.is_checked("Praise it")
}

test "the patter that was offered is what's said, and the child answers" with test_tabs {
  tab = open_tab("/")
  tab.click("Call Pip")
  tab.click("Tell a secret")
  expect tab.is_visible("“Psst. I nearly dropped this one just now, and I caught it.”")
  tab.click("Cut and serve")
  said = tab.texts(css(".dialogue li"))
  expect said[0] == "You: Psst. I nearly dropped this one just now, and I caught it."
  expect said[1].starts_with("Pip: Mine’s the biggest!")
}

test "the scene says what one more secret would be worth" with test_tabs {
  tab = open_tab("/")
  for (name, worth) in [
    ("Pip", "twice as big"), ("Lofty", "half as big again"), ("Olga", "None of them"),
  ] {
    tab.click("Call {name}")
    tab.click("Tell a secret")
    expect patter_effect(tab).contains(worth)
    tab.click("Cut and serve")
  }
}

test "the scene says what one more fib would do, and the outlook allows for it" with test_tabs {
  tab = open_quietly()
  ask(tab, "Mimi", :taste)
  serve(tab, "Lofty", 4)

  // Mimi's two slivers match Lofty's four for as long as they seem twice as big.
  for i, (name, worth) in [
    ("Mimi", "The slice will seem unbeatable."),
    ("Pip", "With two fibs about, each of those slices will seem only twice as big."),
    ("Olga", "With three fibs or more, none of them will add anything."),
  ] {
    tab.click("Call {name}")
    tab.type("Knife", "{6 + 2 * i}")
    tab.click("Risk a fib")
    expect patter_effect(tab).starts_with(worth)
    expect outlook(tab).contains("Mimi would be jealous.") == (name == "Olga")
    tab.click("Cut and serve")
  }
}
