import test_tabs { BrowserTab, css }
import ../helpers {
  ask, chalk_the_good_plan, chalked, open_quietly, perform, serve, serve_in_order, takes_a_question,
}
import ../rules/house { honest_cuts }

with test_tabs

const dead_end = "put five stars out of reach. It left no way to finish fairly without patter."

fn stars_and_slip(tab: BrowserTab) -> (Int, Text) {
  (tab.count(css(".earned")), tab.texts(css(".slip")).join(""))
}

// Serves the last few in the usual order, and takes a bow.
fn finish(tab: BrowserTab, cuts: [Int]) {
  serve_in_order(tab, cuts, already_served: 7 - cuts.size)
  expect tab.count(css(".slip")) == 0 and not tab.is_visible("Go back to that slice")
  tab.click("Take your bow")
}

test "going back keeps the earlier slices, the notes and the questions, and can earn five stars" {
  set_time_limit(120s)
  tab = open_quietly()
  ask(tab, "Olga", :taste)
  serve(tab, "Pip", 5)
  serve(tab, "Lofty", 9, patter: "Tell a secret")
  said = tab.texts(css(".dialogue li"))
  finish(tab, [13, 19, 23, 27, 35])
  expect stars_and_slip(tab) == (4, "Olga’s slice, the third, {dead_end}")
  expect tab.texts(css(".verdicts li"))[0] == "Olga is won over by praise, with 204 grams."

  tab.click("See the honest division")
  tab.click("Go back to that slice")
  expect tab.is_visible("2 served, 5 to go") and tab.count(css(".honest")) == 0
  tab.reload()
  expect tab.texts(css(".dialogue li")) == said and tab.count(css(".served")) == 2
  expect tab.count(css("[data-owner=pip], [data-owner=lofty]")) == 2
  expect tab.texts(css(".motto.known")) == ["wants the heaviest"]
  expect not takes_a_question(tab, "Olga") and takes_a_question(tab, "Mimi")
  finish(tab, honest_cuts[2..])
  expect stars_and_slip(tab) == (5, "") and not tab.is_visible("Go back to that slice")
}

test "the slip goes by every fair division, and not only the poster's" {
  set_time_limit(120s)
  tab = open_quietly()
  perform(tab, [2, 8, 14, 17, 21, 30, 35])
  expect stars_and_slip(tab) == (2, "Cinder’s slice, the sixth, {dead_end}")
  tab.click("Go back to that slice")
  finish(tab, [26, 35])
  expect stars_and_slip(tab) == (5, "")

  tab.click("Cut this cake again")
  perform(tab, [5, 11, 15, 19, 23, 27, 35])
  expect stars_and_slip(tab).1 == "Lofty’s slice, the second, {dead_end}"
}

test "going back to the first slice gives a whole cake, with the chalk on it and no new question" {
  tab = open_quietly()
  ask(tab, "Mimi", :spot)
  tab.click("Not yet")
  tab.click("Chalk a plan")
  serve(tab, "Olga", 5, patter: "Risk a fib")
  for i, name in ["Mimi", "Pip", "Cinder", "Tuppence", "Presto", "Lofty"] {
    serve(tab, name, [11, 12, 15, 20, 30, 35][i])
  }

  tab.click("Take your bow")
  expect stars_and_slip(tab).1
    == "Olga’s slice, the first, put five stars out of reach. It came with a fib, and it left no way to finish fairly without patter."
  tab.click("Go back to that slice")
  expect tab.count(css(".served, .rope")) == 0 and tab.count(css(".uncut .score")) == 34
  tab.click("See the plan")
  expect chalked(tab) == "Olga 5, Mimi 11, Pip 12, Cinder 15, Tuppence 20, Presto 30, Lofty 35"
  expect tab.count(css("button.who")) == 7 and not takes_a_question(tab, "Mimi")
}

test "a fib that's taken back no longer counts, though its tattler stays in the notes" {
  set_time_limit(120s)
  tab = open_quietly()
  chalk_the_good_plan(tab)
  perform(tab, honest_cuts, patter: "Risk a fib", said_to: [:olga])
  expect stars_and_slip(tab)
    == (
      3,
      "Olga’s slice, the third, put five stars out of reach. It was well cut, but it came with a fib.",
    )
  tab.click("Go back to that slice")
  expect tab.count(css(".child-tuppence .tattler")) == 1
  tab.click(css(".caller", showing: "Next in the plan"))
  expect tab.value("Knife") == "15" and tab.is_visible("The slice will seem a quarter bigger.")
  finish(tab, honest_cuts[2..])
  expect stars_and_slip(tab) == (5, "")
}

test "a cut that came before a fib is the slip" {
  tab = open_quietly()
  perform(tab, [5, 9, 15, 19, 23, 32, 35], patter: "Risk a fib", said_to: [:mimi])
  expect stars_and_slip(tab) == (3, "Cinder’s slice, the sixth, {dead_end}")
}

test "a verdict says which patter won a child over, and only if it took any" {
  (cut, patter, verdict) = each(
    (30, "Tell a secret", "Mimi is won over by a secret, with 5 slivers."),
    (32, "Risk a fib", "Mimi is won over by a fib, with 3 slivers."),
    (29, "Risk a fib", "Mimi wins, with 6 slivers."),
  )

  tab = open_quietly()
  perform(tab, [5, 10, 15, 19, 23, cut, 35], patter: patter, said_to: [:mimi])
  verdicts = tab.texts(css(".verdicts li"))
  expect verdicts[..2]
    == ["Olga is won over by praise, with 244 grams.", "Pip wins, with 5 cherries."]
  expect verdicts[4] == verdict
  tab.click("See the honest division")
  expect not tab.has_text(css(".verdicts"), "won over")
}
