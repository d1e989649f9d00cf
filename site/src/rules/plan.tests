import random
import ./house { honest_cuts, usual_order }

fn good_plan() -> Plan {
  Plan.checked(usual_order, honest_cuts) else panic("it isn't a plan")
}

fn spelled(plan: Plan) -> Text {
  plan.slices().map(slice => "{slice.owner.called} {slice.to}").join(", ")
}

fn carved(servings: [(Child, Int)]) -> Carving {
  var carving = Carving()
  for (child, cut) in servings { expect carving.serve(child, cut) }
  carving
}

test "a new plan shares what's left evenly, in the queue's order, with the wider slices last" {
  expect spelled(Plan.even(Carving()))
    == "Olga 5, Pip 10, Cinder 15, Tuppence 20, Mimi 25, Presto 30, Lofty 35"
  expect spelled(Plan.even(carved([(:pip, 5), (:lofty, 9), (:olga, 17)])))
    == "Pip 5, Lofty 9, Olga 17, Cinder 21, Tuppence 25, Mimi 30, Presto 35"
  expect Plan.even(carved([(:pip, 29)])).marks == [29, 30, 31, 32, 33, 34, 35]
}

test "a mark stops a sliver short of its neighbors" {
  var plan = good_plan()
  for (place, cut, stop) in [(0, -7, 1), (0, 99, 8), (1, 0, 9), (5, 35, 34), (6, 34, 35)] {
    plan.move_mark(0, place, cut)
    expect plan.marks[place] == stop
  }
}

test "a swap leaves the marks, and a served slice can't be moved or swapped" {
  var plan = good_plan()
  plan.move_mark(2, 1, 10)
  plan.swap(2, 1, 4)
  plan.swap(2, 4, 0)
  expect plan == good_plan()
  plan.swap(2, 6, 2)
  expect spelled(plan) == "Pip 5, Lofty 9, Mimi 15, Presto 19, Tuppence 23, Cinder 27, Olga 35"
}

test "the plan makes way for a slice that wasn't in it" {
  (child, cut, expected) = each(
    (Child.olga, 10, "Olga 10, Pip 11, Lofty 12, Presto 19, Tuppence 23, Cinder 27, Mimi 35"),
    (:mimi, 6, "Mimi 6, Pip 7, Lofty 9, Olga 15, Presto 19, Tuppence 23, Cinder 35"),
    (:pip, 2, "Pip 2, Lofty 9, Olga 15, Presto 19, Tuppence 23, Cinder 27, Mimi 35"),
    (:cinder, 29, "Cinder 29, Pip 30, Lofty 31, Olga 32, Presto 33, Tuppence 34, Mimi 35"),
  )
  expect spelled(good_plan().after_serving(Carving(), child, cut)) == expected
}

test "only one cake, with a slice for each child, is a plan" {
  for marks in [
    [5, 9, 15, 19, 23, 99, 35], [5, 9, 15, 19, 23, 27, 99], [5, 9, 15, 19, 23, 27, 34],
    [0, 9, 15, 19, 23, 27, 35], [5, 5, 15, 19, 23, 27, 35],
  ] {
    expect Plan.checked(usual_order, marks) is none
  }

  expect Plan.checked(usual_order[..6] + [Child.pip], good_plan().marks) is none
  expect Plan.checked(usual_order, [35]) is none and Plan.checked([], []) is none
}

test "whatever is chalked and served, the rest of the plan can be served as it stands" (seed: Int) {
  var rng = random.new(seed), carving = Carving(), plan = Plan.even(Carving())
  for served, child in rng.sample(Child.all, 7) {
    plan.swap(served, rng.below(7), rng.below(7))
    plan.move_mark(served, rng.below(7), rng.below(36))
    cut = carving.within_swing(carving.edge + rng.below(12))
    plan = plan.after_serving(carving, child, cut)
    expect carving.serve(child, cut)

    var rest = copy carving
    while plan.next_slice(rest) is some(next) { expect rest.serve(next.owner, next.to) }
    expect rest.slices == plan.slices()
  }
}
