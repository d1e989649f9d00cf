// One evening's puzzle, which is a cake and the tastes that the children bring to it. This file
// keeps the rules that every cake has an honest division, and that no two children share a taste.
import ./cake { Cake }
import ./carving { Carving, Slice }
import ./cast { Child, child_count }
import ./taste { Taste }

pub const tattler_count = 2

// There's one for each child, in the order of `Child.all`.
pub type Tastes = List<Taste> where it.size == child_count

// Whether every child finds their own slice bigger than any other, with no ties and no patter.
pub fn is_seven_biggest(cake: Cake, tastes: Tastes, carving: Carving) -> Bool {
  carving.is_finished() and carving.slices.all(own => {
    taste = tastes[Int(own.owner)]
    carving.slices.all(
      other => other == own or taste.size_of(cake, other) < taste.size_of(cake, own)
    )
  })
}

// An evening can't be made without its answer. That's a Carving, so a player can cut it too.
pub type Evening {
  pub readonly cake: Cake,
  tastes: Tastes,
  pub readonly honest_carving: Carving,
  pub readonly tattlers: List<Child>,
}
  claim is_seven_biggest(@cake, @tastes, @honest_carving)
  claim every child: Child { @tastes[Int(child)].child == child }
  // The page speaks of "tonight's two tattlers".
  claim @tattlers.size == 2 and @tattlers[0] != @tattlers[1]

// Whether each child has a taste of their own, and two different children tattle.
fn is_well_cast(tastes: Tastes, tattlers: [Child]) -> Bool {
  Child.all.all(child => tastes[Int(child)].child == child)
    and tattlers.size == tattler_count
    and tattlers[0] != tattlers[1]
}

// This is none unless the parts are well cast, and the carving really does please everyone.
pub fn Evening.checked(
  cake: Cake,
  tastes: Tastes,
  honest_carving: Carving,
  tattlers: [Child],
) -> Evening? {
  claim (result is not none)
    == (is_well_cast(tastes, tattlers) and is_seven_biggest(cake, tastes, honest_carving))

  if not is_well_cast(tastes, tattlers) { return none }
  if not is_seven_biggest(cake, tastes, honest_carving) { return none }
  Evening { cake, tastes, honest_carving, tattlers }
}

pub fn Evening.taste_of(self, child: Child) -> Taste {
  claim result.child == child

  @tastes[Int(child)]
}

pub proof fn each_child_has_a_different_biggest(evening: Evening) {
  claim every child: Child {
    every other: Child {
      other == child or evening.taste_of(other) != evening.taste_of(child)
    }
  }

  // The brief gives these three their tastes.
  claim evening.taste_of(:olga) == :weight and evening.taste_of(:pip) == :cherries
  claim evening.taste_of(:tuppence) is :elephant | :lion | :seal
}

pub proof fn own_slice_is_biggest(evening: Evening, own: Slice, other: Slice) {
  require evening.honest_carving.slices.has(own) and evening.honest_carving.slices.has(other)

  spec taste = evening.taste_of(own.owner)
  claim other == own or taste.size_of(evening.cake, other) < taste.size_of(evening.cake, own)
}

// The poster says of the honest division that it has no ties.
pub proof fn honest_carving_has_seven_winners(evening: Evening) {
  spec slices = evening.honest_carving.slices
  claim slices.size == 7
  claim every own in slices {
    every other in slices {
      other.owner == own.owner
        or evening.taste_of(own.owner).measure(evening.cake[other.from..other.to])
          < evening.taste_of(own.owner).measure(evening.cake[own.from..own.to])
    }
  } by {
    own_slice_is_biggest(evening, own, other)
  }
}

// How big the judge finds what's on someone's plate. A plate is empty until its child is served.
pub fn Evening.plate_size(self, carving: Carving, judge: Child, plate: Child) -> Size {
  claim if not carving.has_served(plate) { result == 0 }
  claim every served in carving.slices {
    if served.owner == plate {
      result == @taste_of(judge).measure(@cake[served.from..served.to])
    }
  }

  slice = carving.slice_of(plate) else return 0
  @taste_of(judge).size_of(@cake, slice)
}
