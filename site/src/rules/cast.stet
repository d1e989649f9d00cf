// The seven children, in the order in which they ring the cake.

pub const child_count = 7

pub table Child | called: Str | act: Str {
  olga          | "Olga"      | "the strongman’s daughter"
  pip           | "Pip"       | "the juggler"
  cinder        | "Cinder"    | "the fire-eater"
  tuppence      | "Tuppence"  | "the smallest clown"
  mimi          | "Mimi"      | "the clown’s flying sister"
  presto        | "Presto"    | "the magician’s apprentice"
  lofty         | "Lofty"     | "the stilt-walker"
}

claim Child.all.size == child_count

// For a mark with no room for a name. One letter wouldn't tell Pip from Presto.
pub fn Child.monogram(self) -> Text { @called.first_bytes(2) }

pub fn children_where(is_wanted: fn(Child) -> Bool) -> List<Child> {
  claim every child: Child { result.has(child) == is_wanted(child) }

  Child.all.filter(is_wanted)
}
