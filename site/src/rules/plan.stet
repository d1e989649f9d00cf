// A plan, chalked on the cake. This file keeps the rule that a plan is exactly one cake, with a
// slice for each child.
import ./cake { sliver_count }
import ./carving { Carving, Slice }
import ./cast { Child, child_count }

const last_place = child_count - 1

// Clockwise from the notch, each child's slice runs from the mark before theirs to their own. The
// served slices come first, so nothing here changes when they return to the stand.
pub type Plan { pub readonly order: List<Child>, pub readonly marks: List<Int> }
  claim @order.size == child_count and @marks.size == child_count
  // Each child has one slice.
  claim every child: Child { @order.has(child) }
  claim every later in 0..child_count {
    every earlier in 0..later { @order[earlier] != @order[later] }
  }
  // Each slice has a sliver or more, and the last ends at the notch.
  claim @marks[0] > 0 and @marks[last_place] == sliver_count
  claim every place in 0..last_place { @marks[place] < @marks[place + 1] }

// This is none unless the parts make a plan.
pub fn Plan.checked(order: [Child], marks: [Int]) -> Plan? {
  if order.size != child_count or marks.size != child_count { return none }
  if not Child.all.all(child => order.has(child)) { return none }
  if marks[0] <= 0 or marks[last_place] != sliver_count { return none }
  for place in 0..last_place {
    if marks[place] >= marks[place + 1] { return none }
  }

  Plan { order, marks }
}

// Those who are waiting share what's left in the queue's order. Rounding each share down leaves the
// wider ones for last.
pub fn Plan.even(carving: Carving) -> Plan {
  claim result.fits(carving)

  var even = copy carving
  for child in carving.waiting {
    if not even.serve(child, even.even_cut()) { panic("an even share can't be served") }
  }

  Plan {
    order: even.slices.map(slice => slice.owner),
    marks: even.slices.map(slice => Int(slice.to)),
  }
}

pub fn Plan.start_of(self, place: Int) -> Int {
  if place == 0 { 0 } else { @marks[place - 1] }
}

pub fn Plan.slice_at(self, place: Int) -> Slice {
  Slice { owner: @order[place], from: @start_of(place), to: @marks[place] }
}

pub fn Plan.slices(self) -> List<Slice> { List.filled_by(child_count, place => @slice_at(place)) }

// Whether the plan begins with the slices that have been served.
pub fn Plan.fits(self, carving: Carving) -> Bool {
  for place, slice in carving.slices {
    if slice.owner != @order[place] or slice.to != @marks[place] { return false }
  }

  true
}

// This is none once everyone has been served.
pub fn Plan.next_slice(self, carving: Carving) -> Slice? {
  if carving.is_finished() { none } else { @slice_at(carving.slices.size) }
}

// Two children trade slices, and the marks stay where they are. Served slices are fixed.
pub fn Plan.swap(edit self, served: Size, first: Int, second: Int) {
  if served <= first < child_count and served <= second < child_count { @order.swap(first, second) }
}

// The mark stops a sliver short of its neighbors. The last one is the notch, which is fixed too.
pub fn Plan.move_mark(edit self, served: Size, place: Int, cut: Int) {
  if served <= place < last_place {
    @marks[place] = cut.clamp(@start_of(place) + 1, @marks[place + 1] - 1)
  }
}

// Makes way for the next slice, whoever gets it and wherever it ends. The others keep their order,
// and their marks too if there's room.
pub fn Plan.after_serving(self, carving: Carving, child: Child, cut: Int) -> Plan {
  require @fits(carving) and carving.allows(child, cut)

  served = carving.slices.size
  planned = @order.find(child) else panic("a child isn't in the plan")
  var order = copy @order, marks = copy @marks
  _ = order.remove(planned)
  _ = marks.remove(planned)
  order.insert(served, child)
  marks.insert(served, cut)
  for place in served + 1..child_count { marks[place] = max(marks[place], marks[place - 1] + 1) }
  marks[last_place] = sliver_count
  Plan { order, marks }
}
