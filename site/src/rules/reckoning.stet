// What the player's notes say about a plan. The code here is given the cake and the notebook, and
// not the evening, so it can't give away a taste that they haven't learned.
import ./cake { Cake }
import ./cast { Child }
import ./notebook { Notebook }
import ./plan { Plan }
import ./taste { Taste }

// A slice that's bigger than a child's own, by that child's measure.
pub data Rival { owner: Child, size: Size }

// How a child would find their slice, with no patter. The rivals are in the plan's order.
pub data Reckoning { taste: Taste, own: Size, rivals: List<Rival> }

pub fn Reckoning.is_content(self) -> Bool { @rivals.is_empty() }

// This is for the child at that place in the plan. It's none if their taste isn't in the notes.
pub fn reckon(plan: Plan, cake: Cake, notebook: Notebook, place: Int) -> Reckoning? {
  taste = try notebook.taste_of(plan.order[place])
  own = taste.size_of(cake, plan.slice_at(place))
  sized = plan.slices().map(slice => Rival { owner: slice.owner, size: taste.size_of(cake, slice) })
  Reckoning { taste, own, rivals: sized.filter(other => other.size > own) }
}

// Each child is in one of these lists.
pub data Tally { content: List<Child> = [], jealous: List<Child> = [], unknown: List<Child> = [] }

pub fn Tally.is_fair(self) -> Bool { @jealous.is_empty() and @unknown.is_empty() }

pub fn tally(plan: Plan, cake: Cake, notebook: Notebook) -> Tally {
  var found = Tally {}
  for place, child in plan.order {
    match reckon(plan, cake, notebook, place) {
      none => found.unknown.push(child)
      some(reckoning) if reckoning.is_content() => found.content.push(child)
      some(_) => found.jealous.push(child)
    }
  }

  found
}
