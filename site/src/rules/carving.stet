// Who has been given which part of the cake. This file keeps the rule that the slices add up to
// exactly one cake.
import ./cake { Cut, sliver_count }
import ./cast { Child, child_count }

pub data Slice { key owner: Child, from: Cut, to: Cut } where from < to

pub fn Slice.width(self) -> Int { @to - @from }

pub fn Slice.holds(self, sliver: Int) -> Bool { @from <= sliver < @to }

// The slices are in the order of serving, and the slivers from `edge` on are still on the stand.
pub type Carving {
  pub readonly slices: List<Slice>,
  pub readonly edge: Cut,
  pub readonly waiting: List<Child>,
}
  claim @slices.size + @waiting.size == child_count
  claim @slices.sum(slice => slice.width()) == @edge
  // No sliver goes missing.
  claim every sliver in 0..@edge {
    any slice in @slices { slice.holds(sliver) }
  }
  // No sliver is in two places, and no child has two slices.
  claim every slice in @slices { slice.to <= @edge }
  claim every later in 0..@slices.size {
    every earlier in 0..later {
      @slices[earlier].to <= @slices[later].from and @slices[earlier].owner != @slices[later].owner
    }
  }
  // No child is forgotten.
  claim every child: Child {
    @waiting.has(child) or @slices.any(slice => slice.owner == child)
  }
  // There's cake for everyone who is waiting, and none once nobody is.
  claim sliver_count - @edge >= child_count - @slices.size
  claim if @slices.size == child_count { @edge == sliver_count }

pub fn Carving.new() -> Carving { Carving { slices: [], edge: 0, waiting: Child.all } }

pub fn Carving.is_finished(self) -> Bool { @slices.size == child_count }

pub fn Carving.slice_of(self, child: Child) -> Slice? {
  @slices.first_where(slice => slice.owner == child)
}

pub fn Carving.has_served(self, child: Child) -> Bool { @slices.any(slice => slice.owner == child) }

// The knife has to leave a sliver for each child who comes later.
pub fn Carving.farthest_cut(self) -> Int { sliver_count - max(child_count - @slices.size - 1, 0) }

// The last child gets all that's left.
pub fn Carving.nearest_cut(self) -> Int {
  if @slices.size >= child_count - 1 { sliver_count } else { @edge + 1 }
}

pub spec fn Carving.allows(self, child: Child, cut: Int) -> Bool {
  not @is_finished() and not @has_served(child) and @nearest_cut() <= cut <= @farthest_cut()
}

// Gives the child everything from the last cut up to this one. Returns false if that's not allowed.
pub fn Carving.serve(edit self, child: Child, cut: Int) -> Bool {
  claim result == old @allows(child, cut)
  claim if result {
    @edge == cut and @slices == old @slices + [Slice { owner: child, from: old @edge, to: @edge }]
  }

  claim if not result { identical(self, old self) }

  if @is_finished() or @has_served(child) { return false }
  if not (@nearest_cut() <= cut <= @farthest_cut()) { return false }
  @slices.push(Slice { owner: child, from: @edge, to: cut })
  @edge = cut
  _ = @waiting.remove(@waiting.find(child) else panic("a child was forgotten"))
  true
}

pub proof fn slices_make_one_cake(carving: Carving) {
  require carving.is_finished()
  claim every child: Child { carving.has_served(child) }
  claim carving.slices.sum(slice => slice.width()) == sliver_count
  claim every sliver in 0..sliver_count {
    any slice in carving.slices { slice.holds(sliver) }
  }

  claim every sliver in 0..sliver_count {
    every i, a in carving.slices {
      every j, b in carving.slices { i == j or not (a.holds(sliver) and b.holds(sliver)) }
    }
  }
}
