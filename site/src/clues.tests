import random
import test_tabs { BrowserTab, css, open_blank_tab, open_tab, wait }
import ./helpers { ask, open_quietly, perform, serve, serve_in_order }
import ./rules/cast { Child }
import ./rules/house { honest_cuts, house_evening }

with test_tabs

test "a taste stays private until it's asked for, and there's only one question" {
  tab = open_tab("/")
  tab.click("Call Lofty")
  expect tab.count(css(".motto.known")) == 0 and tab.count(css(".question")) == 3
  tab.click("What makes a slice the biggest?")
  expect tab.has_text(css("#reply"), "The longest, from the point to the farthest crust.")
  expect tab.texts(css(".child-lofty .motto.known")) == ["wants the longest"]

  tab.click("Not yet")
  tab.click("Call Lofty")
  expect tab.count(css(".question")) == 0
  tab.click("Call Olga")
  expect tab.count(css(".question")) == 3
}

test "a flag stands in the cake until that part is served" {
  tab = open_tab("/")
  ask(tab, "Pip", :spot)
  expect tab.texts(css(".flag")) == ["Pi"]
  serve(tab, "Olga", 2)
  expect tab.texts(css(".flag")) == ["Pi"]
  serve(tab, "Mimi", 3)
  expect tab.count(css(".flag")) == 0

  serve(tab, "Pip", 8)
  ask(tab, "Lofty", :spot)
  expect tab.is_visible("The flag has landed in a slice that you’ve already served.")
}

test "a flag goes once its child is served, and is back when the cake is cut again" {
  tab = open_quietly()
  ask(tab, "Mimi", :spot)
  expect tab.texts(css(".flag")) == ["Mi"]

  // Its sliver is still on the stand.
  serve(tab, "Mimi", 3)
  expect tab.count(css(".flag, .pole")) == 0
  tab.click("Cut this cake again")
  expect tab.texts(css(".flag")) == ["Mi"] and tab.count(css(".pole")) == 1
}

test "Pip's flag can be told from Presto's" {
  tab = open_tab("/")
  ask(tab, "Pip", :spot)
  ask(tab, "Presto", :spot)
  expect tab.texts(css(".flag.child-pip")) != tab.texts(css(".flag.child-presto"))
}

// The children whose names begin with the first word of a mark.
fn named_by(tab: BrowserTab, mark: Str) -> List<Child> {
  label = tab.texts(css(mark)).join("")
  Child.all.filter(child => child.called.starts_with(label.cut(' ').0))
}

test "each flag and each wedge of the honest division says whose it is, without its color" {
  set_time_limit(120s)
  tab = open_quietly()
  for child in Child.all {
    ask(tab, child.called, :spot)
    expect named_by(tab, ".flag.child-{child.name}") == [child]
  }

  perform(tab, honest_cuts)
  tab.click("See the honest division")
  for child in Child.all {
    expect named_by(tab, ".honest .child-{child.name}") == [child]
  }
}

test "a tattler who is named gets a badge" {
  tab = open_tab("/")
  expect tab.count(css(".tattler")) == 0
  ask(tab, "Mimi", :tattler)
  expect tab.has_text(css("#reply"), "Unlike Tuppence.")
  expect tab.count(css(".tattler")) == 1 and tab.count(css(".child-tuppence .tattler")) == 1
  ask(tab, "Lofty", :tattler)
  expect tab.has_text(css("#reply"), "Me. I can’t help it.")
}

test "a question isn't wasted on a tattler who has just tattled" {
  tab = open_quietly()
  serve(tab, "Pip", 5, patter: "Risk a fib")
  serve(tab, "Tuppence", 9)
  expect tab.count(css(".child-tuppence .tattler")) == 1
  ask(tab, "Mimi", :tattler)
  expect tab.has_text(css("#reply"), "Unlike Lofty.") and tab.count(css(".tattler")) == 2
}

test "a tattler who repeats a fib keeps their badge in an encore" {
  set_time_limit(120s)
  tab = open_quietly()
  serve(tab, "Pip", 5, patter: "Risk a fib")
  serve_in_order(tab, [10, 15, 20, 25, 30, 35], already_served: 1)
  tab.click("Take your bow")
  tab.click("Cut this cake again")
  expect tab.count(css(".tattler")) == 1 and tab.count(css(".child-lofty .tattler")) == 1
}

fn is_ringed(tab: BrowserTab, animal: Str) -> Bool {
  ring = tab.bounding_box(css("circle.glance"))
  box = tab.bounding_box(css(".uncut .topping-{animal}"))
  (box.x - ring.x).hypot(box.y - ring.y) < ring.width / 2.0
}

test "Tuppence gives away what his sister was looking at" {
  tab = open_tab("/")
  expect tab.count(css(".glance")) == 0
  ask(tab, "Tuppence", :taste)
  expect is_ringed(tab, "elephant") and not is_ringed(tab, "lion")
}

test "Tuppence's greeting, his answer and his sister's glance all point to tonight's animal" {
  (number, animal, hint) =
    each((1, "elephant", "long nose"), (2, "seal", "a ball"), (3, "lion", "big hair"))
  tab = open_tab("/?cake={number}")
  tab.click("Call Tuppence")
  expect tab.has_text(css("#reply"), hint)
  tab.click("What makes a slice the biggest?")
  expect tab.has_text(css("#reply"), "the sugar {animal}")
  for other in ["elephant", "lion", "seal"] { expect is_ringed(tab, other) == (other == animal) }
}

test "a flag is planted in the middle of its child's fair share" {
  tab = open_tab("/")
  ask(tab, "Presto", :spot)

  // That's sliver 17, which points straight down from the hub. Its 19 cm look like 179 units.
  foot = css(".uncut .pole circle")
  (x, y) = (tab.attribute(foot, "cx")?.to_float(), tab.attribute(foot, "cy")?.to_float())
  expect x is some(across) and y is some(down) and across.hypot(down - 179.36 * 0.97) < 0.01

  // The foot is measured from the hub, and the banner flies at the pole's other end.
  (center, flag) = (hub(house_evening.cake), Flag(house_evening.cake, :presto, 17))
  expect tab.attribute(css(".uncut"), "transform") == "translate({center.xy()})"
  expect tab.attribute(css(".flag"), "transform")
    == "translate({center.moved(flag.banner.x, flag.banner.y).xy()})"
}

// How many of the things that match are clear of every flag's banner.
fn count_in_the_open(tab: BrowserTab, things: Str) -> Int {
  // A flag takes a moment to land.
  wait(1s)
  banners = tab.bounding_boxes(css(".flag .costume"))
  tab.bounding_boxes(css(things)).count(thing => not banners.any(banner => banner.overlaps(thing)))
}

test "a child's flag hides none of the toppings that they count" {
  set_time_limit(120s)
  (number, name, topping, count) = each((19, "Pip", "cherry", 13), (2, "Presto", "star", 9))
  tab = open_tab("/?cake={number}")
  ask(tab, name, :spot)
  for (width, height) in [(1366, 768), (390, 800)] {
    tab.resize(width, height)
    expect count_in_the_open(tab, ".uncut .topping-{topping}") == count
  }
}

test "with all seven flags planted, every topping and every flag can be made out" {
  set_time_limit(180s)
  var rng = random.new(1)
  numbers = [1, 2, 19][..] + List.filled_by(12, _ => 1 + rng.below(999_999))
  asked = Child.all.map(child => `{"ask":["` + child.name + `","spot"]}`).join(",")
  tab = open_blank_tab()
  (width, height) = each((1366, 768), (390, 800))
  tab.resize(width, height)
  for number in numbers {
    tab.store(:local, "evening/{number}", `{"moves":[` + asked + "]}")
    tab.visit("/?cake={number}")
    expect count_in_the_open(tab, ".topping") == tab.count(css(".topping"))
    banners = tab.bounding_boxes(css(".flag .costume"))
    expect banners.size == 7 and tab.count(css(".pole")) == 7

    // The poles are drawn before the toppings, and so lie under them.
    expect tab.count(css(".pole ~ * .topping")) == tab.count(css(".uncut .topping"))
    expect banners.all(banner => banners.count(other => other.overlaps(banner)) == 1)
  }
}
