import random
import test_tabs { BrowserTab, css, open_tab }
import ./helpers {
  ask, chalked, drawn_ropes, fill_in, guesses_on_nameplates, nudge, open_quietly, perform, serve,
  serve_in_order, takes_a_question,
}
import ./rules/cast { Child }
import ./rules/house { honest_cuts }

with test_tabs

const warning = "This browser won’t keep your evening, so a reload would set you back."

test "a reload keeps the plates, ropes, notes, questions and a fib that came out" {
  set_time_limit(120s)
  tab = open_quietly()
  ask(tab, "Mimi", :taste)
  serve(tab, "Pip", 5, patter: "Risk a fib")
  serve(tab, "Lofty", 9)
  (strung, said) = (drawn_ropes(tab, ".rope"), tab.texts(css(".dialogue li")))
  expect tab.count(css(".snapped")) == 1

  tab.reload()
  expect tab.count(css(".served")) == 2 and drawn_ropes(tab, ".rope") == strung
  expect tab.texts(css(".dialogue li")) == said and tab.count(css(".snapped")) == 0
  expect tab.texts(css(".motto.known")) == ["wants the widest"]
  expect tab.count(css(".child-lofty .tattler")) == 1
  expect not takes_a_question(tab, "Mimi") and tab.value("Knife") == "14"
  expect tab.is_visible("You’ve been caught fibbing. Nobody believes a word.")

  tab.click("Not yet")
  tab.click("Cut this cake again")
  tab.reload()
  expect tab.count(css(".served")) == 0 and tab.count(css(".uncut .score")) == 34
  expect tab.texts(css(".motto.known")) == ["wants the widest"]
  expect tab.count(css(".child-lofty .tattler")) == 1
  expect takes_a_question(tab, "Mimi") and tab.is_visible("The slice will seem a quarter bigger.")
}

test "sending for another cake earns no second question, and a bare address is still cake 1" {
  tab = open_quietly()
  ask(tab, "Pip", :spot)
  tab.click("Not yet")
  tab.click("Send for another")
  expect tab.count(css(".flag")) == 0
  ask(tab, "Olga", :taste)
  tab.visit("/")
  expect tab.texts(css(".flag")) == ["Pi"] and tab.count(css(".motto.known")) == 0
  expect not takes_a_question(tab, "Pip") and takes_a_question(tab, "Olga")
}

test "Back and Forward find each cake as it was left, with one name and sound switch for all" {
  set_time_limit(120s)
  tab = open_quietly()
  perform(tab, honest_cuts)
  tab.type("Your name on the poster", "Madame Crumb")
  tab.click("Next cake")
  expect tab.count(css(".uncut .score")) == 34 and tab.count(css(".motto.known")) == 0
  serve(tab, "Olga", 4)
  tab.reload()
  tab.back()
  expect tab.texts(css("h1")) == ["Madame Crumb"] and tab.count(css(".earned")) == 5
  expect tab.attribute("Sound", "aria-pressed") == "false"
  tab.forward()
  expect tab.address() == "/?cake=2" and tab.count(css(".served")) == 1
}

test "the figures and the honest division of one cake are put away for the next" {
  set_time_limit(120s)
  tab = open_quietly()
  perform(tab, honest_cuts)
  tab.click("Next cake")
  perform(tab, honest_cuts)
  tab.click("See the honest division")
  tab.click("Check the figures")
  tab.back()
  expect tab.count(css("td, .honest")) == 0 and tab.count(css(".earned")) == 5
}

test "an evening that was altered by hand starts afresh, and spoils no other cake" {
  set_time_limit(120s)
  (part, altered) = each((`"lofty",9`, `"lofty",99`), ("lofty", "pip"), (`{"moves":`, "pie"))
  tab = open_quietly()
  ask(tab, "Mimi", :taste)
  serve(tab, "Pip", 5)
  serve(tab, "Lofty", 9)
  tab.visit("/?cake=2")
  serve(tab, "Olga", 4)
  kept = tab.stored(:local, "evening/1") else panic("nothing was kept")
  tab.store(:local, "evening/1", kept.replace(part, altered))

  tab.visit("/")
  expect tab.count(css(".served, .motto.known")) == 0 and tab.count(css(".uncut .score")) == 34
  perform(tab, honest_cuts)
  tab.reload()
  expect tab.count(css(".earned")) == 5
  tab.visit("/?cake=2")
  expect tab.count(css(".served")) == 1
}

test "a kept guess at a taste that doesn't exist starts the cake afresh" {
  set_time_limit(120s)
  tab = open_quietly()
  ask(tab, "Olga", :taste)
  serve(tab, "Pip", 5)
  tab.click("Call Mimi")
  fill_in(tab, "Mimi", "the widest")
  expect tab.count(css(".served, .motto.known, .motto.guessed")) == 3
  kept = tab.stored(:local, "evening/1") else panic("nothing was kept")
  tab.store(:local, "evening/1", kept.replace("width", "sprinkles"), is_heard: false)

  tab.reload()
  expect tab.count(css(".served, .motto.known, .guessed")) == 0
  expect tab.count(css(".uncut .score")) == 34
}

test "an evening that was kept before there were plans opens with its slices, and no plan" {
  tab = open_quietly()
  old_evening = `{"moves":[{"serve":["pip",5,"praise"]},{"serve":["lofty",9,"praise"]}]}`
  tab.store(:local, "evening/1", old_evening, is_heard: false)
  tab.reload()
  expect tab.count(css(".served")) == 2 and tab.is_visible("Chalk a plan")
}

test "a plan that was altered by hand is rubbed out, and the evening goes on to its bow" {
  set_time_limit(120s)
  (part, altered) = each((",14,", ",99,"), (`"mimi"`, `"olga"`))
  tab = open_quietly()
  serve(tab, "Pip", 5)
  serve(tab, "Lofty", 9)
  tab.click("Chalk a plan")
  kept = tab.stored(:local, "evening/1") else panic("nothing was kept")
  tab.store(:local, "evening/1", kept.replace(part, altered), is_heard: false)

  tab.reload()
  expect tab.is_visible("Chalk a plan") and tab.count(css(".next")) == 0
  serve_in_order(tab, honest_cuts[2..], already_served: 2)
  tab.click("Take your bow")
  expect tab.count(css(".earned")) == 5
}

test "a browser that keeps nothing still plays, and says so until it does" {
  set_time_limit(120s)
  tab = open_tab("/")

  // The band is only silenced once storage is full, so that the switch can't be kept either.
  tab.set_storage_full(true)
  tab.click("Sound")
  serve(tab, "Pip", 5)
  expect tab.is_visible(warning)
  tab.click("Cut this cake again")
  perform(tab, honest_cuts)
  tab.type("Your name on the poster", "Madame Crumb")
  tab.click("Next cake")
  tab.hide()
  tab.show()
  tab.back()
  expect tab.texts(css("h1")) == ["Madame Crumb"]
    and tab.attribute("Sound", "aria-pressed") == "false"
  expect tab.count(css(".earned")) == 5 and tab.stored(:local, "evening/1") is none

  tab.set_storage_full(false)
  tab.click("Cut this cake again")
  serve(tab, "Pip", 5)
  expect not tab.is_visible(warning)
  tab.reload()
  expect tab.count(css(".served")) == 1
}

test "two tabs on one cake share its evening, and a third on another cake isn't disturbed" {
  set_time_limit(120s)
  (first, second, third) = (open_quietly(), open_tab("/"), open_tab("/?cake=2"))
  third.click("Call Olga")
  second.click("Call Pip")
  ask(first, "Mimi", :taste)
  serve(first, "Pip", 5)
  expect second.is_visible("1 served, 6 to go") and not takes_a_question(second, "Mimi")
  serve(second, "Lofty", 9)
  expect first.count(css(".served")) == 2

  third.click("Cut and serve")
  for tab in [first, second, third] { tab.reload() }
  expect [first, second, third].map(tab => tab.count(css(".served"))) == [2, 2, 1]
}

test "a tab that was asleep catches up with the moves that were made meanwhile" {
  tab = open_quietly()
  tab.hide()
  tab.store(:local, "evening/1", `{"moves":[{"serve":["pip",5,"praise"]}]}`, is_heard: false)
  tab.show()
  expect tab.count(css(".served")) == 1
}

test "an evening that was kept before there were guesses opens with its notes and plan" {
  tab = open_quietly()
  old_evening = `{"moves":[{"ask":["mimi","taste"]},{"serve":["pip",5,"praise"]}],"plan":`
    + `{"order":["pip","lofty","olga","presto","tuppence","cinder","mimi"],`
    + `"marks":[5,9,15,19,23,27,35]}}`
  tab.store(:local, "evening/1", old_evening, is_heard: false)
  tab.reload()
  expect tab.count(css(".served")) == 1 and tab.is_visible("See the plan")
  expect tab.texts(css(".motto.known, .guessed")) == ["wants the widest"]
}

fn ask_pip_with_storage_full(tab: BrowserTab) {
  tab.set_storage_full(true)
  ask(tab, "Pip", :taste)
  tab.click("Not yet")
  expect tab.is_visible(warning)
  tab.set_storage_full(false)
}

fn notes(tab: BrowserTab) -> List<Text> { tab.texts(css(".motto.known")) }

test "a tab that couldn't save takes up the evening that another saves" {
  set_time_limit(120s)
  (first, second) = (open_quietly(), open_tab("/"))
  ask_pip_with_storage_full(first)
  ask(second, "Olga", :taste)
  perform(second, honest_cuts)
  expect first.count(css(".earned")) == 5
  for tab in [first, second] {
    tab.reload()
    expect tab.count(css(".earned")) == 5 and notes(tab) == ["wants the heaviest"]
  }
}

test "a tab that couldn't save, and heard nothing, takes up that evening when it's shown or used" {
  set_time_limit(120s)
  (tab, elsewhere) = (open_quietly(), open_quietly(browser: "other"))
  ask(elsewhere, "Olga", :taste)
  perform(elsewhere, honest_cuts)
  saved = elsewhere.stored(:local, "evening/1")

  ask_pip_with_storage_full(tab)
  is_hidden = each(true, false)
  if is_hidden { tab.hide() }
  tab.store(:local, "evening/1", saved, is_heard: false)
  if is_hidden { tab.show() } else { tab.click("Chalk a plan") }
  expect tab.count(css(".earned")) == 5 and notes(tab) == ["wants the heaviest"]
  expect tab.stored(:local, "evening/1") == saved
}

test "a slice that's served before another tab's is heard of is dropped" {
  tab = open_quietly()
  tab.click("Call Olga")
  tab.type("Knife", "12")
  saved = `{"moves":[{"serve":["pip",5,"praise"]}]}`
  tab.store(:local, "evening/1", saved, is_heard: false)
  tab.click("Cut and serve")
  expect tab.is_visible("1 served, 6 to go") and tab.stored(:local, "evening/1") == saved
  expect tab.count(css("[data-owner=pip]")) == 1 and tab.count(css("[data-owner=olga]")) == 0
}

test "an evening that couldn't be kept is saved with the next change, once there's room" {
  tab = open_quietly()
  ask_pip_with_storage_full(tab)
  tab.click("Chalk a plan")
  tab.reload()
  expect notes(tab) == ["wants most cherries"] and tab.is_visible("See the plan")
}

// In this model, an evening is just the children who have been asked their taste.
data Evenings { saved: List<Child> = [], unsaved: List<Child>? = none }

type Step =
  | ask_here
  | ask_elsewhere
  | ask_elsewhere_unheard
  | fill_or_make_room
  | empty_storage
  | hide_and_show
  | change_cake

fn kept_text(asked: [Child]) -> Text? {
  if asked.is_empty() { return none }
  `{"moves":[` + asked.map(child => `{"ask":["` + child.name + `","taste"]}`).join(",") + "]}"
}

test "in any order of events, what's saved wins, and what isn't lasts until another tab saves" {
  set_time_limit(180s)
  var rng = random.new(each(1..=6)), cakes = [Evenings {}, Evenings {}], here = 0
  var shown = List<Child>(), is_full = false, is_behind = false
  tab = open_quietly()
  for _ in 0..50 {
    // This tab asks more often than anything else happens.
    step = rng.choice(Step.all[..] + [Step.ask_here, :ask_here]) else panic("there are no steps")
    (child, there) = (Child.all[rng.below(7)], rng.below(2))
    match step {
      :ask_here => {
        if shown.has(child) { continue }
        ask(tab, child.called, :taste)
        if tab.is_visible("Not yet") { tab.click("Not yet") }
        if not is_behind {
          asked = shown + [child]
          if is_full {
            cakes[here].unsaved = asked
          } else {
            cakes[here] = Evenings { saved: asked }
          }
        }

        is_behind = false
      }
      :ask_elsewhere | :ask_elsewhere_unheard => {
        if is_full or cakes[there].saved.has(child) { continue }
        cakes[there] = Evenings { saved: cakes[there].saved + [child] }
        is_heard = step == :ask_elsewhere
        tab.store(:local, "evening/{there + 1}", kept_text(cakes[there].saved), is_heard: is_heard)
        is_behind = not is_heard and (is_behind or there == here)
      }
      :fill_or_make_room => {
        is_full = not is_full
        tab.set_storage_full(is_full)
      }
      :empty_storage => {
        if is_behind or cakes[here].saved.is_empty() { continue }
        cakes[here].saved = []
        tab.store(:local, "evening/{here + 1}", none)
      }
      :hide_and_show => {
        tab.hide()
        tab.show()
        is_behind = false
      }
      :change_cake => {
        if here == 0 { tab.click("Send for another") } else { tab.back() }
        (here, is_behind) = (1 - here, false)
      }
    }

    for i, cake in cakes {
      expect tab.stored(:local, "evening/{i + 1}") == kept_text(cake.saved)
    }

    if is_behind { continue }
    shown = cakes[here].unsaved else cakes[here].saved
    expect Child.all.all(
      each => (tab.count(css(".child-{each.name} .known")) == 1) == shown.has(each)
    )
    expect tab.is_visible(warning) == (cakes[here].unsaved is not none)
  }
}

test "two tabs share a plan, and chalk in one doesn't end a scene in the other" {
  (first, second) = (open_quietly(), open_tab("/"))
  second.click("Call Mimi")
  first.click("Chalk a plan")
  nudge(first, "Olga", 1)
  expect second.is_visible("Mimi steps up")
  second.click("Not yet")
  second.click("See the plan")
  nudge(second, "Pip", 2)
  expect chalked(first).starts_with("Olga 6, Pip 12,") and chalked(second) == chalked(first)
  second.click("Rub it out")
  expect first.is_visible("Chalk a plan")
}

test "two tabs share their guesses, and one doesn't end a scene in the other" {
  (first, second) = (open_quietly(), open_tab("/"))
  first.click("Call Pip")
  second.click("Call Mimi")
  fill_in(first, "Pip", "most cherries")
  fill_in(second, "Mimi", "the widest")
  for tab in [first, second] {
    expect guesses_on_nameplates(tab) == ["wants most cherries?", "wants the widest?"]
  }

  expect first.is_visible("Pip steps up") and second.is_visible("Mimi steps up")
}
