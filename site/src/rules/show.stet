// One performance, from the whole cake to the last plate.
import ./cake { Sliver }
import ./carving { Carving, Slice }
import ./cast { Child }
import ./evening { Evening }
import ./hope { hope }
import ./notebook { Notebook, Question }
import ./patter { Belief, Patter, belief_in }

pub data Pitch { child: Child, patter: Patter }

// The tattler has repeated aloud the fib that the dupe was told.
pub data Exposure { tattler: Child, dupe: Child }

pub type Show {
  pub readonly evening: Evening,
  pub readonly carving: Carving = Carving(),
  pub readonly notebook: Notebook = Notebook(),
  pub readonly pitches: List<Pitch> = [],
  pub readonly exposure: Exposure? = none,
}
  claim @notebook.is_truthful(@evening)
  // Patter only comes with a slice, so no child hears it twice.
  claim every pitch in @pitches { @carving.has_served(pitch.child) }
  claim every later in 0..@pitches.size {
    every earlier in 0..later { @pitches[earlier].child != @pitches[later].child }
  }
  // The player is never accused of a fib that they didn't tell, or by anyone but a tattler.
  claim if @exposure is some(exposure) {
    @pitches.has(Pitch { child: exposure.dupe, patter: :fib })
      and @evening.tattlers.has(exposure.tattler)
  }
  // A tattler whom the player has heard is in the notes, which questions and encores go by.
  claim if @exposure is some(exposure) { @notebook.knows_tattler(exposure.tattler) }

// The cake is whole, and nothing has been asked or said.
spec fn Show.is_about_to_begin(self) -> Bool {
  @carving.edge == 0 and @pitches.is_empty() and @exposure is none and every child: Child {
    not @notebook.has_asked(child) and not @carving.has_served(child)
  }
}

pub fn Show.new(evening: Evening) -> Show {
  claim result.is_about_to_begin()
  claim identical(result.evening, evening) and result.notebook.notes.is_empty()
  claim every child: Child { not result.notebook.knows_tattler(child) }

  Show { evening }
}

// The same cake, whole again. The player keeps their notes, and everyone will take a new question.
pub fn Show.encore(self) -> Show {
  claim result.is_about_to_begin()
  claim identical(result.evening, @evening) and result.notebook.notes == @notebook.notes
  claim every child: Child {
    result.notebook.knows_tattler(child) == @notebook.knows_tattler(child)
  }

  Show { evening: @evening, notebook: @notebook.for_encore() }
}

// Only that many slices stay served, with their patter. What was asked and learned isn't undone.
pub fn Show.rewound(self, count: Int) -> Show {
  require 0 <= count <= @carving.slices.size
  claim identical(result.evening, @evening) and identical(result.notebook, @notebook)
  claim result.carving.slices == @carving.slices[..count]
  claim result.pitches == @pitches.filter(pitch => result.carving.has_served(pitch.child))

  carving = @carving.rewound(count)
  is_still_out = @exposure is some(exposure)
    and carving.has_served(exposure.tattler)
    and carving.has_served(exposure.dupe)
  Show {
    evening: @evening,
    carving,
    notebook: @notebook,
    pitches: @pitches.filter(pitch => carving.has_served(pitch.child)),
    exposure: if is_still_out { @exposure } else { none },
  }
}

// The same cake, cut honestly and served without a word.
pub fn Show.as_it_could_have_been(self) -> Show {
  claim identical(result.evening, @evening) and result.carving == @evening.honest_carving
  claim result.pitches.is_empty()

  Show { evening: @evening, carving: @evening.honest_carving, notebook: @notebook }
}

// Returns false if the child has already had a question, or has a mouth full of cake.
pub fn Show.ask(edit self, child: Child, question: Question) -> Bool {
  claim result == old (not @notebook.has_asked(child) and not @carving.has_served(child))
  claim if result { @notebook.has_asked(child) } else { identical(self, old self) }

  // The child answers the question that was put.
  claim if result {
    match question {
      :taste => @notebook.taste_of(child) == @evening.taste_of(child)
      :spot => any note in @notebook.notes { note.child == child and note.answer is :spot(_) }
      :tattler =>
        @notebook.tattlers_known(@evening) == min(old @notebook.tattlers_known(@evening) + 1, 2)
    }
  }

  // The reply that the scene reads out is to this question, and not one from an earlier
  // performance.
  claim if result {
    @notebook.latest_answer(child) is some(answer) and match answer {
      :taste(taste) => question == :taste and taste == @evening.taste_of(child)
      :spot(_) => question == :spot
      :tattler(tattler) => question == :tattler and @evening.tattlers.has(tattler)
    }
  }

  // Only a tattler is ever unmasked, and only by asking for one.
  claim every other: Child {
    @notebook.knows_tattler(other) == (old @notebook).knows_tattler(other)
      or (question == :tattler and @evening.tattlers.has(other))
  }

  // That's one more note, and a taste stays private until its child is asked for it.
  claim if result { @notebook.notes.size == old @notebook.notes.size + 1 }
  claim every other: Child {
    if other != child or question != :taste {
      @notebook.taste_of(other) == (old @notebook).taste_of(other)
    }
  }

  // A question costs no cake, and nobody else's question, so every taste can be learned in time.
  claim identical(@carving, old @carving) and identical(@evening, old @evening)
  claim @pitches == old @pitches and @exposure == old @exposure
  claim every other: Child {
    other == child or @notebook.has_asked(other) == (old @notebook).has_asked(other)
  }

  claim every note in old @notebook.notes { @notebook.notes.has(note) }

  if @notebook.has_asked(child) or @carving.has_served(child) { return false }
  @notebook.ask(@evening, child, question)
  true
}

// Cuts the next slice and hands it over. Returns false if the carving doesn't allow that.
pub fn Show.serve(edit self, child: Child, cut: Int, patter: Patter) -> Bool {
  claim result == old @carving.allows(child, cut)
  claim if result { @carving.edge == cut and @carving.has_served(child) }

  // The slice and the patter that were picked go on record, after all the earlier ones.
  claim if result {
    @carving.slices
      == old @carving.slices + [Slice { owner: child, from: old @carving.edge, to: @carving.edge }]
  }

  claim if result { @pitches == old @pitches + [Pitch { child, patter }] }
  claim if not result { identical(self, old self) }
  claim identical(@evening, old @evening)

  // All that it can add to the notebook is a tattler who gives themselves away.
  spec is_unmasked = result and old @is_ambush(child)
  claim is_unmasked or identical(@notebook, old @notebook)
  claim @notebook.notes == old @notebook.notes
  claim every other: Child {
    @notebook.has_asked(other) == (old @notebook).has_asked(other)
      and @notebook.knows_tattler(other)
        == ((old @notebook).knows_tattler(other) or (is_unmasked and other == child))
  }

  // A fib comes out just when a tattler is served after it, and is never forgotten.
  spec would_tell = old (@evening.tattlers.has(child) and @has_fibbed())
  claim (@exposure is not none) == (old @exposure is not none or (result and would_tell))
  claim if old @exposure is not none { @exposure == old @exposure }
  claim if old @exposure is none and @exposure is some(exposure) { exposure.tattler == child }

  if not @carving.serve(child, cut) { return false }
  if @exposure is none and @evening.tattlers.has(child) {
    if @pitches.last_where(pitch => pitch.patter == :fib) is some(fib) {
      @exposure = Exposure { tattler: child, dupe: fib.child }
      @notebook.overhear(child)
    }
  }

  @pitches.push(Pitch { child, patter })
  true
}

// What serving really does, for claims to compare a forecast with.
pub fn Show.after_serving(self, child: Child, cut: Int, patter: Patter) -> Show {
  var after = self
  _ = after.serve(child, cut, patter)
  after
}

// The child is about to repeat a fib, and the notes don't say that they tattle.
pub spec fn Show.is_ambush(self, child: Child) -> Bool {
  @exposure is none
    and @has_fibbed()
    and @evening.tattlers.has(child)
    and not @notebook.knows_tattler(child)
}

// For all that the notes say, this child could be about to repeat a fib.
pub fn Show.could_be_ambush(self, child: Child) -> Bool {
  claim if @is_ambush(child) { result }

  @exposure is none
    and @has_fibbed()
    and not @notebook.knows_tattler(child)
    and not @notebook.knows_both_tattlers()
}

// The show as the player can expect it to be after this slice, so an unknown tattler keeps quiet.
pub fn Show.rehearse(self, child: Child, cut: Int, patter: Patter) -> Show {
  spec served = @after_serving(child, cut, patter)
  claim if @is_ambush(child) {
    identical(result, Show { ..served, exposure: none, notebook: @notebook })
  } else {
    identical(result, served)
  }

  var after = self
  _ = after.serve(child, cut, patter)
  if @exposure is none and not @notebook.knows_tattler(child) {
    after.exposure = none
    after.notebook = @notebook
  }

  after
}

pub fn Show.is_over(self) -> Bool { @carving.is_finished() }

pub fn Show.has_fibbed(self) -> Bool { @pitches.any(pitch => pitch.patter == :fib) }

pub fn Show.patter_of(self, child: Child) -> Patter? {
  claim every patter: Patter { (result == patter) == @pitches.has(Pitch { child, patter }) }

  @pitches.first_where(pitch => pitch.child == child)?.patter
}

pub fn Show.times_told(self, patter: Patter) -> Int {
  @pitches.count(pitch => pitch.patter == patter)
}

pub fn Show.belief_of(self, child: Child) -> Belief {
  // An exposed fib ends all of the night's patter, whether it came before or after.
  claim if @exposure is not none { result == :as_it_is }

  // Until then, a child is swayed by what was said over their own slice, and by nothing else.
  claim if every pitch in @pitches { pitch.child != child } { result == :as_it_is }
  spec secrets = @pitches.count(pitch => pitch.patter == :secret)
  spec fibs = @pitches.count(pitch => pitch.patter == :fib)
  claim every pitch in @pitches {
    if pitch.child == child and @exposure is none {
      match pitch.patter {
        :praise => result == :quarter_bigger
        :secret if secrets == 1 => result == :twice_as_big
        :secret if secrets == 2 => result == :half_bigger
        :secret => result == :as_it_is
        :fib if fibs == 1 => result == :unbeatable
        :fib if fibs == 2 => result == :twice_as_big
        :fib => result == :as_it_is
      }
    }
  }

  pitch = @pitches.first_where(pitch => pitch.child == child) else return :as_it_is
  belief_in(pitch.patter, @times_told(pitch.patter), @exposure is not none)
}

// However many fibs are told, they can't win the whole night.
pub proof fn at_most_one_slice_is_unbeatable(show: Show, child: Child, other: Child) {
  require show.belief_of(child) == :unbeatable and other != child
  claim show.belief_of(other) != :unbeatable
}

// The judge's measure of the slivers that were really served, for claims to hold the figures to.
pub spec fn Show.size_as_served(self, judge: Child, plate: Child) -> Int {
  served = @carving.slices.first_where(slice => slice.owner == plate) else return 0
  @evening.taste_of(judge).measure(@evening.cake[served.from..served.to])
}

pub fn Show.plate_size(self, judge: Child, plate: Child) -> Size {
  claim result == @size_as_served(judge, plate)

  @evening.plate_size(@carving, judge, plate)
}

pub fn Show.leftovers(self) -> [Sliver] { @evening.cake[@carving.edge..] }

// The size of the best slice that a waiting child could still be served.
pub fn Show.hope_of(self, child: Child) -> Size {
  hope(@evening.taste_of(child), @evening.cake, @carving)
}
