import test_tabs { BrowserTab, css, open_tab }
import ./helpers { drawn_ropes, open_quietly, perform, serve }
import ./rules/house { honest_cuts, usual_order }

with test_tabs

test "an honest carving reprints the poster with the top billing, under the player's name" {
  set_time_limit(120s)
  tab = open_tab("/")
  perform(tab, honest_cuts)
  expect tab.texts(css(".banner text")) == ["The eighth", "marvel of the world"]
  expect tab.count(css(".earned")) == 5 and tab.count(css(".rope")) == 0
  expect tab.texts(css("h1")) == ["The Great Slicini"]
  tab.type("Your name on the poster", " Madame Ada ")
  expect tab.texts(css("h1")) == ["Madame Ada"]
  tab.type("Your name on the poster", "   ")
  expect tab.texts(css("h1")) == ["The Great Slicini"]
}

test "a riot names its leaders, and leaves their ropes up" {
  tab = open_tab("/")
  perform(tab, [5, 9, 12, 21, 23, 30, 35])
  expect tab.texts(css(".banner text")) == ["Sole cause of the", "great cake riot"]
  expect tab.count(css(".earned")) == 1
  expect tab.has_text(css(".review"), "led by Olga, Tuppence and Mimi.")

  // Cinder has 184 grams, which is within the quarter that praise adds to Olga's 156.
  expect drawn_ropes(tab, ".rope") == [
    "olga>pip",  "olga>presto", "olga>lofty", "tuppence>presto", "mimi>cinder",
    "mimi>presto",
  ]
  expect tab.texts(css(".verdicts li")) == [
    "Olga has 156 grams, and envies Pip, Presto and Lofty.",
    "Pip wins, with 5 cherries.",
    "Cinder wins, with 4 candles.",
    "Tuppence has 0 elephants, and envies Presto.",
    "Mimi has 5 slivers, and envies Cinder and Presto.",
    "Presto wins, with 4 stars.",
    "Lofty wins, with 25 centimeters.",
  ]
}

test "the plates hold the whole cake, and the stand none" {
  tab = open_tab("/")
  toppings = tab.count(css(".uncut .topping"))
  perform(tab, [1, 9, 10, 21, 23, 33, 35])
  expect tab.count(css(".uncut")) == 0 and tab.count(css(".served .topping")) == toppings

  // A slice has one more sliver than it has score lines.
  expect tab.count(css(".served .score")) + tab.count(css(".served")) == 35
}

test "the review of a silver tongue names who was talked round" {
  tab = open_tab("/")

  // Lofty gets 280 grams, and Olga only 244.
  perform(tab, [5, 10, 15, 19, 23, 27, 35])
  expect tab.count(css(".earned")) == 4
  expect tab.has_text(css(".review"), "Strictly speaking, Olga had grounds")
}

test "each billing between the best and the worst has its own banner, stars and review" {
  set_time_limit(120s)
  (cut, patter, title, stars, review) = each(
    (30, "Tell a secret", "The silver-tongued marvel of the age", 4, "Mimi had grounds"),
    (30, "Risk a fib", "A marvel, and a shameless humbug", 3, "the matter with Mimi,"),
    (27, "Risk a fib", "A marvel, and a needless fibber", 3, "perfect fairness"),
    (30, "Praise it", "The cause of a small but sticky riot", 2, "when Mimi took"),
  )

  tab = open_quietly()
  perform(tab, [5, 9, 15, 19, 23, cut, 35], patter: patter, said_to: [:mimi])
  expect tab.texts(css(".banner text")).join(" ") == title
  expect tab.count(css(".earned")) == stars and tab.has_text(css(".review"), review)
  expect tab.texts(css("h2")) == [if stars > 2 { "A marvel!" } else { "A riot!" }]
}

fn jealous(tab: BrowserTab) -> List<Text> { tab.texts(css("[data-mood=jealous] .name")) }

test "one huge slice and six fibs are a great riot" {
  tab = open_quietly()
  serve(tab, "Lofty", 29, patter: "Tell a secret")
  for name in ["Tuppence", "Olga", "Pip", "Cinder", "Mimi", "Presto"] {
    for control in ["Call {name}", "Risk a fib", "Cut and serve"] { tab.click(control) }
    if name == "Tuppence" { expect jealous(tab) == [] }
    if name == "Olga" { expect jealous(tab) == ["Olga", "Tuppence"] }
  }

  tab.click("Take your bow")
  expect jealous(tab) == ["Olga", "Pip", "Cinder", "Tuppence", "Mimi", "Presto"]
  expect tab.count(css(".earned")) == 1
}

// The ropes and the stars of a night that's honest but for Cinder's cut, and fibs to the last few.
fn end_with_fibs(cinders_cut: Int, fibs: Int) -> (List<Text>, Int) {
  tab = open_quietly(browser: "{fibs} fibs")
  cuts = [5, 9, 15, 19, 23, cinders_cut, 35]
  perform(tab, cuts, patter: "Risk a fib", said_to: usual_order[7 - fibs..])
  (drawn_ropes(tab, ".rope"), tab.count(css(".earned")))
}

test "one fib hides Cinder's nine slivers from Mimi's three, and two fibs don't" {
  set_time_limit(120s)
  expect end_with_fibs(32, 1) == ([], 3)
  expect end_with_fibs(32, 2) == (["mimi>cinder"], 2)
}

test "with two fibs Mimi's four slivers tie Cinder's eight, and with three they're only four" {
  set_time_limit(120s)
  expect end_with_fibs(31, 2) == ([], 3)
  expect end_with_fibs(31, 3) == (["mimi>olga", "mimi>pip", "mimi>cinder"], 2)
}

test "fibs that add nothing still limit a fair division to three stars" {
  expect end_with_fibs(27, 3) == ([], 3)
}
