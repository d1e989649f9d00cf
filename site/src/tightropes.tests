import test_tabs { BrowserTab, css, open_tab }
import ./helpers { ask, drawn_ropes, open_quietly, serve }
import ./rules/bakery { bake }
import ./rules/envy { ropes }
import ./rules/patter { Patter }
import ./rules/show { Show }

with test_tabs

fn path_of(tab: BrowserTab, from: Str, to: Str) -> Text? {
  tab.attribute(css("[data-from={from}][data-to={to}] .strand"), "d")
}

test "a rope runs from the child to the plate, and loses its sag as the cherries run out" {
  tab = open_tab("/")
  serve(tab, "Olga", 5)
  expect drawn_ropes(tab, ".rope") == ["pip>olga", "mimi>olga", "presto>olga", "lofty>olga"]
  expect path_of(tab, "pip", "olga") == "M 945.0 200.0 Q 774.5 220.0 604.0 144.0"
  expect tab.count(css(".monster")) == 0

  serve(tab, "Lofty", 9)
  expect path_of(tab, "pip", "olga") == "M 945.0 200.0 Q 774.5 172.0 604.0 144.0"
  expect drawn_ropes(tab, ".taut") == ["pip>olga"] and tab.count(css(".monster")) == 1
  expect tab.texts(css("[data-mood=worried] .name")) == ["Pip"]
}

test "a waiting child hopes only for a slice that leaves the others a sliver each" {
  tab = open_quietly()
  ask(tab, "Mimi", :taste)
  tab.click("Call Olga")
  for (cut, outlook) in [
    (15, "No trouble, going by your notes."),
    (16, "What’s left is too little for Mimi."),
    (17, "What’s left is too little for Mimi."),
  ] {
    tab.type("Knife", "{cut}")
    expect tab.texts(css(".outlook")) == ["{outlook} 6 tastes are still a mystery."]
  }

  tab.click("Cut and serve")
  expect drawn_ropes(tab, ".taut") == ["pip>olga", "mimi>olga", "presto>olga", "lofty>olga"]
  expect drawn_ropes(tab, ".rope:not(.taut)") == ["cinder>olga"]

  // The last gauge is the whole stand, whoever else needs some of it.
  tab.click("Call Mimi")
  tab.type("Knife", "18")
  expect tab.texts(css(".amount")) == ["1 sliver", "17 slivers", "17 slivers"]
}

test "a good slice snaps its child's ropes, and a poor one pulls them tight" {
  tab = open_tab("/")
  serve(tab, "Pip", 5)
  serve(tab, "Lofty", 9)
  expect tab.count(css(".snapped.child-lofty")) == 1 and tab.count(css(".snapped")) == 1
  expect tab.count(css(".rope[data-from=lofty]")) == 0

  serve(tab, "Olga", 11)
  expect tab.count(css(".snapped")) == 0
  expect drawn_ropes(tab, ".taut") == ["olga>pip", "olga>lofty"]
  expect tab.texts(css("[data-mood=jealous] .name")) == ["Olga"]
  expect tab.texts(css("[data-mood=smug] .name")) == ["Pip", "Lofty"]
}

test "a fib keeps a rope down until a tattler is served" {
  tab = open_tab("/")
  serve(tab, "Olga", 5)
  serve(tab, "Pip", 6, patter: "Risk a fib")
  expect not drawn_ropes(tab, ".rope").has("pip>olga")
  serve(tab, "Lofty", 8)
  expect drawn_ropes(tab, ".taut") == ["pip>olga", "pip>lofty"]
  expect tab.count(css(".child-lofty .tattler")) == 1
  tab.click("Call Mimi")
  expect tab.is_visible("You’ve been caught fibbing. Nobody believes a word.")
}

test "names and tastes are drawn over every rope and monster" {
  tab = open_tab("/")
  serve(tab, "Olga", 9)
  serve(tab, "Mimi", 20)
  expect tab.count(css(".rope .monster")) > 0 and tab.count(css(".snapped")) > 0
  expect tab.count(css(".rope ~ .nameplate :is(.name, .motto)")) == 14
  expect tab.count(css(".nameplate ~ :is(.rope, .snapped)")) == 0
}

fn spelled(strung: [Rope]) -> List<Text> {
  strung.map(rope => "{rope.child.name}>{rope.plate.name}")
}

test "on a baked cake, the poster has just the rules' ropes after every slice" {
  set_time_limit(120s)
  number = each(2, 3, 7)
  tab = open_quietly(address: "/?cake={number}")
  var show = Show(bake(number))
  for i, cut in [3, 10, 14, 20, 22, 29, 35] {
    (child, pick) = (Child.all[(i + number) % 7], (i + number) % 3)
    serve(tab, child.called, cut, patter: ["Praise it", "Tell a secret", "Risk a fib"][pick])
    expect show.serve(child, cut, Patter.all[pick])
    expect drawn_ropes(tab, ".rope") == spelled(ropes(show))
    expect drawn_ropes(tab, ".taut") == spelled(ropes(show).filter(rope => rope.is_taut()))
  }
}
