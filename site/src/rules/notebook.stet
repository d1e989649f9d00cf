// The questions that the player can ask, and what has been learned from them. Children never lie.
import ./cast { Child }
import ./evening { Evening, tattler_count }
import ./taste { Taste }

pub type Question = taste | spot | tattler

// A spot is a sliver that the child would get in the honest carving.
pub type Answer = taste(Taste) | spot(Int) | tattler(Child)

pub data Note { child: Child, answer: Answer }

// The notes outlast a performance, so that a second try at a cake builds on the first.
pub type Notebook {
  pub readonly notes: List<Note> = [],
  // These tattlers gave themselves away by repeating a fib.
  overheard: List<Child> = [],
  asked: List<Child> = [],
}

pub fn Notebook.new() -> Notebook { Notebook {} }

// Each child answers one question in a performance.
pub fn Notebook.has_asked(self, child: Child) -> Bool { @asked.has(child) }

pub fn Notebook.for_encore(self) -> Notebook { Notebook { ..self, asked: [] } }

pub fn Notebook.ask(edit self, evening: Evening, child: Child, question: Question) {
  answer: Answer = match question {
    :taste => :taste(evening.taste_of(child))
    :spot => :spot(middle_of_share(evening, child))
    :tattler => :tattler(@tattler_to_name(evening))
  }

  @notes.push(Note { child, answer })
  @asked.push(child)
}

pub fn Notebook.overhear(edit self, tattler: Child) {
  if not @knows_tattler(tattler) { @overheard.push(tattler) }
}

fn middle_of_share(evening: Evening, child: Child) -> Int {
  share = evening.honest_carving.slice_of(child) else panic("the honest carving skips a child")
  (share.from + share.to) / 2
}

// It's someone new, for as long as there's anyone new to name.
fn Notebook.tattler_to_name(self, evening: Evening) -> Child {
  unnamed = evening.tattlers.first_where(tattler => not @knows_tattler(tattler))
  unnamed else evening.tattlers[0]
}

pub fn Notebook.taste_of(self, child: Child) -> Taste? {
  claim (result is not none)
    == any note in @notes { note.child == child and note.answer is :taste(_) }
  claim if result is some(taste) { @notes.has(Note { child, answer: :taste(taste) }) }

  Taste.all.first_where(taste => @notes.has(Note { child, answer: :taste(taste) }))
}

pub fn Notebook.spot_of(self, child: Child) -> Int? {
  claim (result is not none)
    == any note in @notes { note.child == child and note.answer is :spot(_) }
  claim if result is some(sliver) { @notes.has(Note { child, answer: :spot(sliver) }) }

  for note in @notes {
    if note.child == child and note.answer is :spot(sliver) { return sliver }
  }

  none
}

pub fn Notebook.knows_tattler(self, child: Child) -> Bool {
  @overheard.has(child) or @notes.any(note => note.answer == :tattler(child))
}

pub fn Notebook.knows_both_tattlers(self) -> Bool {
  Child.all.count(child => @knows_tattler(child)) == tattler_count
}

pub spec fn Notebook.tattlers_known(self, evening: Evening) -> Int {
  evening.tattlers.count(tattler => @knows_tattler(tattler))
}

// What the child answered in this performance.
pub fn Notebook.latest_answer(self, child: Child) -> Answer? {
  if not @has_asked(child) { return none }
  @notes.last_where(note => note.child == child)?.answer
}

pub fn Notebook.is_truthful(self, evening: Evening) -> Bool {
  @overheard.all(tattler => evening.tattlers.has(tattler))
    and @notes.all(note => match note.answer {
      :taste(taste) => taste == evening.taste_of(note.child)
      :spot(sliver) =>
        evening.honest_carving.slice_of(note.child) is some(share) and share.holds(sliver)
      :tattler(tattler) => evening.tattlers.has(tattler)
    })
}
