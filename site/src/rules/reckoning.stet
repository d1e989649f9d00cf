// What the player's notes and guesses say about a plan. The code here is given those and the cake,
// and not the evening, so it can't give away a taste that they haven't learned.
import ./cake { Cake }
import ./cast { Child, child_count }
import ./envy { is_truly_bigger }
import ./guesses { Guess, knowledge_of }
import ./notebook { Notebook }
import ./plan { Plan }
import ./show { Show }
import ./taste { Taste }

// A slice that's bigger than a child's own, by that child's measure.
pub data Rival { owner: Child, size: Size }

// How a child would find their slice, with no patter. The rivals are in the plan's order.
pub data Reckoning { taste: Taste, own: Size, rivals: List<Rival>, is_guess: Bool = false }

pub fn Reckoning.is_content(self) -> Bool { @rivals.is_empty() }

fn rival_at(plan: Plan, cake: Cake, taste: Taste, place: Int) -> Rival {
  Rival { owner: plan.order[place], size: taste.size_of(cake, plan.slice_at(place)) }
}

// This is for the child at that place in the plan. It's none if their taste is neither in the notes
// nor filled in.
pub fn reckon(
  plan: Plan,
  cake: Cake,
  notebook: Notebook,
  guesses: [Guess],
  place: Int,
) -> Reckoning? {
  require 0 <= place < child_count
  claim (result is none) == (knowledge_of(notebook, guesses, plan.order[place]) == :unknown)
  claim if result is some(reckoning) {
    reckoning.taste == knowledge_of(notebook, guesses, plan.order[place]).taste()
      and reckoning.is_guess == (notebook.taste_of(plan.order[place]) is none)
      and reckoning.own == reckoning.taste.size_of(cake, plan.slice_at(place))
      and (every rival in reckoning.rivals {
        rival.size > reckoning.own
          and any other in 0..child_count { rival == rival_at(plan, cake, reckoning.taste, other) }
      })
      and every other in 0..child_count {
        rival = rival_at(plan, cake, reckoning.taste, other)
        rival.size <= reckoning.own or reckoning.rivals.has(rival)
      }
  }

  known = knowledge_of(notebook, guesses, plan.order[place])
  taste = try known.taste()
  own = taste.size_of(cake, plan.slice_at(place))
  sized = List.filled_by(child_count, other => rival_at(plan, cake, taste, other))
  Reckoning {
    taste,
    own,
    rivals: sized.filter(other => other.size > own),
    is_guess: known.is_guess(),
  }
}

// Each child is in one of these lists.
pub data Tally {
  content: List<Child> = [],
  jealous: List<Child> = [],
  unknown: List<Child> = [],
  has_guesses: Bool = false,
}

pub fn Tally.seems_fair(self) -> Bool { @jealous.is_empty() and @unknown.is_empty() }

// A guess may be wrong, so it's never enough for this.
pub fn Tally.is_fair(self) -> Bool { @seems_fair() and not @has_guesses }

pub fn tally(plan: Plan, cake: Cake, notebook: Notebook, guesses: [Guess]) -> Tally {
  claim result.seems_fair() == every place in 0..child_count {
    reckon(plan, cake, notebook, guesses, place) is some(reckoning) and reckoning.is_content()
  }

  claim result.is_fair() == every place in 0..child_count {
    reckon(plan, cake, notebook, guesses, place) is some(reckoning)
      and reckoning.is_content()
      and not reckoning.is_guess
  }

  // No guess can talk the player into trusting a plan.
  claim if result.is_fair() {
    every child in plan.order { notebook.taste_of(child) is not none }
  }

  claim result.has_guesses
    == any child in plan.order { knowledge_of(notebook, guesses, child).is_guess() }

  var found = Tally {
    has_guesses: plan.order.any(child => knowledge_of(notebook, guesses, child).is_guess()),
  }

  for place, child in plan.order {
    match reckon(plan, cake, notebook, guesses, place) {
      none => found.unknown.push(child)
      some(reckoning) if reckoning.is_content() => found.content.push(child)
      some(_) => found.jealous.push(child)
    }
  }

  found
}

// `now` is when the plan is read, and `served` is the same evening once the plan has been served,
// with any patter. Only a wrong guess has figures that serving won't bear out.
pub proof fn figures_are_what_serving_gives(
  plan: Plan,
  now: Show,
  served: Show,
  guesses: [Guess],
  place: Int,
  plate: Child,
) {
  require 0 <= place < child_count and identical(now.evening, served.evening)
  require served.is_over() and plan.fits(served.carving)

  spec child = plan.order[place]
  claim if reckon(plan, now.evening.cake, now.notebook, guesses, place) is some(reckoning)
      and (not reckoning.is_guess or reckoning.taste == now.evening.taste_of(child)) {
    reckoning.own == served.size_as_served(child, child)
      and reckoning.rivals.has(Rival { owner: plate, size: served.plate_size(child, plate) })
        == is_truly_bigger(served, child, plate)
      and every rival in reckoning.rivals {
        rival.size == served.size_as_served(child, rival.owner)
      }
  }

  prove every other in 0..child_count { plan.slice_at(other) == served.carving.slices[other] }
  prove every other in 0..child_count {
    served.plate_size(child, plan.order[other])
      == served.evening.taste_of(child).size_of(served.evening.cake, plan.slice_at(other))
  }

  if plan.order.find(plate) is some(other) {
    prove rival_at(plan, now.evening.cake, now.evening.taste_of(child), other)
      == Rival { owner: plate, size: served.plate_size(child, plate) }
  }
}

// The two shows may differ in any taste that isn't in the notes, even one that was guessed at.
pub proof fn figures_give_nothing_away(plan: Plan, a: Show, b: Show, guesses: [Guess], place: Int) {
  require 0 <= place < child_count
  require identical(a.evening.cake, b.evening.cake) and identical(a.notebook, b.notebook)
  claim reckon(plan, a.evening.cake, a.notebook, guesses, place)
    == reckon(plan, b.evening.cake, b.notebook, guesses, place)
  claim tally(plan, a.evening.cake, a.notebook, guesses)
    == tally(plan, b.evening.cake, b.notebook, guesses)
}
