// The house cake's answer, for the tests that play it. It's written out by hand, so that they don't
// take it from the code that they check.
import ./patter { Patter }
import ./show { Show }

pub const usual_order: List<Child> = [:pip, :lofty, :olga, :presto, :tuppence, :cinder, :mimi]
pub const honest_cuts: List<Int> = [5, 9, 15, 19, 23, 27, 35]

// Serves a child for each cut, in the usual order. Those who aren't in `said_to` are praised.
pub fn served_in_order(cuts: [Int], patter: Patter = :praise, said_to: [Child] = []) -> Show {
  var show = Show(house_evening)
  for place, cut in cuts {
    child = usual_order[place]
    expect show.serve(child, cut, if said_to.has(child) { patter } else { :praise })
  }

  show
}
