// A plan, chalked on the cake. This file keeps the rule that a plan is exactly one cake, with a
// slice for each child.
import ./cake { sliver_count }
import ./carving { Carving, Slice }
import ./cast { Child, child_count }

const last_place = child_count - 1

// Clockwise from the notch, each child's slice runs from the mark before theirs to their own. The
// served slices come first, so nothing here changes when they return to the stand.
pub type Plan { pub readonly order: List<Child>, pub readonly marks: List<Int> }
  claim @order.size == child_count and @marks.size == child_count
  // Each child has one slice.
  claim every child: Child { @order.has(child) }
  claim every later in 0..child_count {
    every earlier in 0..later { @order[earlier] != @order[later] }
  }
  // Each slice has a sliver or more, and the last ends at the notch.
  claim @marks[0] > 0 and @marks[last_place] == sliver_count
  claim every place in 0..last_place { @marks[place] < @marks[place + 1] }

// This is none unless the parts make a plan.
pub fn Plan.checked(order: [Child], marks: [Int]) -> Plan? {
  claim if result is some(plan) { plan.order == order and plan.marks == marks }
  claim every plan: Plan {
    if plan.order == order and plan.marks == marks { result is not none }
  }

  if order.size != child_count or marks.size != child_count { return none }
  if not Child.all.all(child => order.has(child)) { return none }
  if marks[0] <= 0 or marks[last_place] != sliver_count { return none }
  for place in 1..child_count {
    if marks[place] <= marks[place - 1] or order[..place].has(order[place]) { return none }
  }

  Plan { order, marks }
}

// Those who are waiting share what's left in the queue's order, and the last get any spare slivers.
pub fn Plan.even(carving: Carving) -> Plan {
  require not carving.is_finished()
  claim result.fits(carving)
  claim every ahead, child in carving.waiting { result.order[carving.slices.size + ahead] == child }
  claim every later in carving.slices.size..child_count {
    every earlier in carving.slices.size..later {
      0 <= result.width_at(later) - result.width_at(earlier) <= 1
    }
  }

  (served, waiting) = (carving.slices.size, carving.waiting.size)
  left = sliver_count - carving.edge
  (share, spare) = (left / waiting, left % waiting)
  order = carving.slices.map(slice => slice.owner) + carving.waiting
  marks = List.filled_by(child_count, place => {
    if place < served { return Int(carving.slices[place].to) }
    count = place + 1 - served
    carving.edge + count * share + max(count - (waiting - spare), 0)
  })

  prove every place, slice in carving.slices { order[place] == slice.owner }
  prove every ahead, child in carving.waiting { order[served + ahead] == child }
  prove every place in served..child_count {
    marks[place] - (if place == 0 { 0 } else { marks[place - 1] })
      == if place < child_count - spare { share } else { share + 1 }
  }

  Plan { order, marks }
}

pub fn Plan.start_of(self, place: Int) -> Int {
  if place == 0 { 0 } else { @marks[place - 1] }
}

spec fn Plan.width_at(self, place: Int) -> Int { @marks[place] - @start_of(place) }

pub fn Plan.slice_at(self, place: Int) -> Slice {
  Slice { owner: @order[place], from: @start_of(place), to: @marks[place] }
}

pub fn Plan.slices(self) -> List<Slice> { List.filled_by(child_count, place => @slice_at(place)) }

// Whether the plan begins with the slices that have been served.
pub fn Plan.fits(self, carving: Carving) -> Bool {
  claim result == every place, slice in carving.slices {
    slice.owner == @order[place] and slice.to == @marks[place]
  }

  for place, slice in carving.slices {
    if slice.owner != @order[place] or slice.to != @marks[place] { return false }
  }

  true
}

// This is none once everyone has been served.
pub fn Plan.next_slice(self, carving: Carving) -> Slice? {
  claim (result is none) == carving.waiting.is_empty()
  claim if @fits(carving) and result is some(next) {
    carving.allows(next.owner, next.to) and next.from == carving.edge
  }

  if carving.is_finished() { none } else { @slice_at(carving.slices.size) }
}

// Two children trade slices, and the marks stay where they are. Served slices are fixed.
pub fn Plan.swap(edit self, served: Size, first: Int, second: Int) {
  claim @marks == old @marks
  claim if served <= first < child_count and served <= second < child_count {
    @order[first] == (old @order)[second] and @order[second] == (old @order)[first]
  }

  claim every place, child in old @order {
    if place < served or (place != first and place != second) { @order[place] == child }
  }

  if served <= first < child_count and served <= second < child_count { @order.swap(first, second) }
}

// The mark stops a sliver short of its neighbors. The last one is the notch, which is fixed too.
pub fn Plan.move_mark(edit self, served: Size, place: Int, cut: Int) {
  claim @order == old @order
  claim every other, mark in old @marks {
    if other < served or other != place { @marks[other] == mark }
  }

  claim if served <= place < last_place {
    @marks[place] == max(@start_of(place) + 1, min(cut, @marks[place + 1] - 1))
  }

  if served <= place < last_place {
    @marks[place] = cut.clamp(@start_of(place) + 1, @marks[place + 1] - 1)
  }
}

// Makes way for the next slice, whoever gets it and wherever it ends. The others keep their order,
// and their marks too if there's room.
pub fn Plan.after_serving(self, carving: Carving, child: Child, cut: Int) -> Plan {
  require @fits(carving) and carving.allows(child, cut)

  spec next = carving.slices.size
  claim result.fits(carving) and result.order[next] == child and result.marks[next] == cut

  // Those who were ahead of the child move one place on, and a mark is pushed just far enough.
  claim every was, other in @order {
    if other == child {
      every place in next + 1..child_count {
        earlier = if place <= was { place - 1 } else { place }
        result.order[place] == @order[earlier]
          and (place == last_place
            or result.marks[place] == max(@marks[earlier], result.marks[place - 1] + 1))
      }
    }
  }

  // So a plan that's followed doesn't change.
  claim if child == @order[next] and cut == @marks[next] {
    result.order == @order and result.marks == @marks
  }

  served = carving.slices.size
  planned = @order.find(child) else panic("a child isn't in the plan")
  var order = copy @order, marks = copy @marks
  _ = order.remove(planned)
  _ = marks.remove(planned)
  order.insert(served, child)
  marks.insert(served, cut)
  prove every place, other in @order {
    order[
      if place == planned { served } else if served <= place < planned { place + 1 } else { place }
    ] == other
  }

  spec unpushed = marks
  for place in served + 1..child_count {
    invariant marks.size == child_count and marks[place - 1] <= sliver_count - (child_count - place)
    invariant every other in 0..child_count {
      marks[other]
        == if served < other < place {
          max(unpushed[other], marks[other - 1] + 1)
        } else {
          unpushed[other]
        }
    }

    marks[place] = max(marks[place], marks[place - 1] + 1)
  }

  marks[last_place] = sliver_count
  Plan { order, marks }
}
