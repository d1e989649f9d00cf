// Who has been given which part of the cake. This file keeps the rule that the slices add up to
// exactly one cake.
import ./cake { Cut, sliver_count }
import ./cast { Child, child_count }

pub data Slice { key owner: Child, from: Cut, to: Cut } where from < to

pub fn Slice.width(self) -> Int { @to - @from }

pub fn Slice.holds(self, sliver: Int) -> Bool { @from <= sliver < @to }

// The slices are in the order of serving, and the slivers from `edge` on are still on the stand.
pub type Carving {
  pub readonly slices: List<Slice>,
  pub readonly edge: Cut,
  pub readonly waiting: List<Child>,
}
  claim @slices.size + @waiting.size == child_count
  claim @slices.sum(slice => slice.width()) == @edge
  // Each slice begins where the one before it ended, and left a sliver for each later child.
  claim @edge == if @slices.is_empty() { 0 } else { @slices[@slices.size - 1].to }
  claim every place, slice in @slices {
    slice.from == (if place == 0 { 0 } else { @slices[place - 1].to })
      and sliver_count - slice.to >= child_count - 1 - place
  }
  // No sliver goes missing.
  claim every sliver in 0..@edge {
    any slice in @slices { slice.holds(sliver) }
  }
  // No sliver is in two places, and no child has two slices.
  claim every slice in @slices { slice.to <= @edge }
  claim every later in 0..@slices.size {
    every earlier in 0..later {
      @slices[earlier].to <= @slices[later].from and @slices[earlier].owner != @slices[later].owner
    }
  }
  // No child is forgotten.
  claim every child: Child {
    @waiting.has(child) or @slices.any(slice => slice.owner == child)
  }
  // Nobody is in the queue twice, or once they've been served.
  claim every slice in @slices { not @waiting.has(slice.owner) }
  claim every later in 0..@waiting.size {
    every earlier in 0..later { @waiting[earlier] != @waiting[later] }
  }
  // There's cake for everyone who is waiting, and none once nobody is.
  claim sliver_count - @edge >= child_count - @slices.size
  claim if @slices.size == child_count { @edge == sliver_count }

pub fn Carving.new() -> Carving { Carving { slices: [], edge: 0, waiting: Child.all } }

pub fn Carving.is_finished(self) -> Bool { @slices.size == child_count }

pub fn Carving.slice_of(self, child: Child) -> Slice? {
  @slices.first_where(slice => slice.owner == child)
}

pub fn Carving.has_served(self, child: Child) -> Bool { @slices.any(slice => slice.owner == child) }

// Whether this is the earlier carving, with perhaps some more slices.
pub spec fn Carving.begins_with(self, earlier: Carving) -> Bool {
  earlier.slices.size <= @slices.size
    and every place, slice in earlier.slices { @slices[place] == slice }
}

// The knife has to leave a sliver for each child who comes later.
pub fn Carving.farthest_cut(self) -> Int { sliver_count - max(child_count - @slices.size - 1, 0) }

// The last child gets all that's left.
pub fn Carving.nearest_cut(self) -> Int {
  if @slices.size >= child_count - 1 { sliver_count } else { @edge + 1 }
}

// A waiting child may have any slice that leaves a sliver for each of the others, and wastes none.
// Only claims call this, so that they don't take the knife's limits from the code that they judge.
pub fn Carving.allows(self, child: Child, cut: Int) -> Bool {
  others = @waiting.size - 1
  @waiting.has(child)
    and @edge < cut <= sliver_count - others
    and (others > 0 or cut == sliver_count)
}

// An equal share of what's left, which is where the knife starts.
pub fn Carving.even_cut(self) -> Cut {
  claim every child in @waiting { @allows(child, result) }

  if @is_finished() { return sliver_count }
  @edge + (sliver_count - @edge) / @waiting.size
}

// The knife stops at the ends of its swing.
pub fn Carving.within_swing(self, cut: Int) -> Cut {
  claim every child in @waiting { @allows(child, result) }
  claim every child: Child {
    if @allows(child, cut) { result == cut }
  }

  cut.clamp(@nearest_cut(), @farthest_cut())
}

// Gives the child everything from the last cut up to this one. Returns false if that's not allowed.
pub fn Carving.serve(edit self, child: Child, cut: Int) -> Bool {
  claim result == old @allows(child, cut)
  claim if result {
    @edge == cut and @slices == old @slices + [Slice { owner: child, from: old @edge, to: @edge }]
  }

  claim if not result { identical(self, old self) }

  if @is_finished() or @has_served(child) { return false }
  if not (@nearest_cut() <= cut <= @farthest_cut()) { return false }
  @slices.push(Slice { owner: child, from: @edge, to: cut })
  @edge = cut
  _ = @waiting.remove(@waiting.find(child) else panic("a child was forgotten"))
  true
}

// The carving as it was when only that many slices had been served.
pub fn Carving.rewound(self, count: Int) -> Carving {
  require 0 <= count <= @slices.size
  claim result.slices == @slices[..count]

  var earlier = Carving()
  for place, slice in @slices[..count] {
    invariant earlier.slices == @slices[..place]

    // So the panic is never reached.
    proof next_slice_can_be_served(earlier, self)
    if not earlier.serve(slice.owner, slice.to) { panic("a slice can't be served again") }
  }

  earlier
}

// So any carving can be reached by serving, from any that it begins with.
pub proof fn next_slice_can_be_served(earlier: Carving, later: Carving) {
  require later.begins_with(earlier) and earlier.slices.size < later.slices.size

  spec next = later.slices[earlier.slices.size]
  claim earlier.allows(next.owner, next.to) and next.from == earlier.edge
}

pub proof fn slices_make_one_cake(carving: Carving) {
  require carving.is_finished()
  claim every child: Child { carving.has_served(child) }
  claim carving.slices.sum(slice => slice.width()) == sliver_count
  claim every sliver in 0..sliver_count {
    any slice in carving.slices { slice.holds(sliver) }
  }

  claim every sliver in 0..sliver_count {
    every i, a in carving.slices {
      every j, b in carving.slices { i == j or not (a.holds(sliver) and b.holds(sliver)) }
    }
  }
}
