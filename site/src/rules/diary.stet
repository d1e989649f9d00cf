// Everything that the player has done to one cake. Only the moves, the plan and the guesses are
// kept between visits, and the rest is had by making the moves again. So whatever was kept, it
// can't give a false note, or a show that couldn't have been played.
import json { Json }
import ./cast { Child }
import ./evening { Evening }
import ./guesses { Guess, knowledge_of }
import ./notebook { Notebook, Question }
import ./patter { Patter }
import ./plan { Plan }
import ./show { Show }
import ./slip { slip_of }
import ./taste { Taste }
import ./carving { Carving }

pub type Move =
  | ask(Child, Question)
  | serve(child: Child, cut: Int, patter: Patter)
  | bow
  | encore
  | go_back

// Chalking isn't a move. Only the plan that it leads to is kept, so it can't make a diary grow.
pub type Stroke = begin | swap(first: Int, second: Int) | move_mark(place: Int, cut: Int) | rub_out

// This may have been altered by hand, so it isn't a Plan until it has been checked.
data KeptPlan { order: List<Child>, marks: List<Int> }

// An evening with no guesses is written just as it was before there were any.
data Kept { moves: List<Move>, plan: KeptPlan? = none, guesses: List<Guess>? = none }
Kept is Json { is_saved = true }

// Where the moves have led. `before` is the show as it was before the latest slice.
pub data Progress { show: Show, before: Show, has_bowed: Bool = false }

fn start_of(show: Show) -> Progress { Progress { show, before: show } }

// Whether the page offers this move.
spec fn Progress.allows(self, move: Move) -> Bool {
  match move {
    :ask(child, _) => not @show.notebook.has_asked(child) and not @show.carving.has_served(child)
    :serve(child, cut, _) => @show.carving.allows(child, cut)
    :bow => @show.carving.waiting.is_empty() and not @has_bowed
    :encore => @show.carving.slices.size > 0
    :go_back => @has_bowed and @show.is_over() and slip_of(@show) is not none
  }
}

// This is none if the move isn't allowed.
fn Progress.after(take self, move: Move) -> Progress? {
  claim (result is not none) == old @allows(move)
  claim if result is some(next) { identical(next.show.evening, old @show.evening) }

  // Only an encore earns a child a new question.
  claim if result is some(next) and move != :encore {
    every child: Child {
      next.show.notebook.has_asked(child) or not (old @show.notebook).has_asked(child)
    }
  }

  // Going back undoes the slip and all that came after it, but none of the notes or questions.
  claim if result is some(next) and move == :go_back {
    slip_of(old @show) is some(slip)
      and identical(next.show, (old @show).rewound(slip.place))
      and not next.has_bowed
  }

  match move {
    :ask(child, question) => if not @show.ask(child, question) { return none }
    :serve(child, cut, patter) => {
      @before = @show
      if not @show.serve(child, cut, patter) { return none }
    }
    :bow => {
      if @has_bowed or not @show.is_over() { return none }
      @has_bowed = true
    }
    :encore => {
      // With no slice served, it would only be a way to ask again.
      if @show.carving.slices.is_empty() { return none }
      return start_of(@show.encore())
    }
    :go_back => {
      if not @has_bowed or not @show.is_over() { return none }
      place = (try slip_of(@show)).place
      return Progress { show: @show.rewound(place), before: @show.rewound(max(place - 1, 0)) }
    }
  }

  self
}

// Where these moves lead from a whole cake. It's none if any of them couldn't have been made.
spec fn outcome(evening: Evening, moves: [Move]) -> Progress? {
  last = moves.last() else return start_of(Show(evening))
  (try outcome(evening, moves[..moves.size - 1])).after(last)
}

proof fn no_move_mends_a_bad_one(evening: Evening, moves: [Move], count: Int) {
  require 0 <= count <= moves.size and outcome(evening, moves[..count]) is none
  claim outcome(evening, moves) is none

  if count < moves.size {
    no_move_mends_a_bad_one(evening, moves[..moves.size - 1], count)
  }
}

pub type Diary {
  pub readonly moves: List<Move> = [],
  pub readonly progress: Progress,
  pub readonly plan: Plan? = none,
  pub readonly guesses: List<Guess> = [],
}
  // Nothing happens to a show without being written down.
  claim identical(outcome(@progress.show.evening, @moves), some(@progress))
  // The served slices are fixed in the plan.
  claim if @plan is some(plan) { plan.fits(@progress.show.carving) }

pub fn Diary.new(evening: Evening) -> Diary { Diary { progress: start_of(Show(evening)) } }

// Makes the move and writes it down. Returns false if it isn't allowed.
pub fn Diary.play(edit self, move: Move) -> Bool {
  claim result == old @progress.allows(move)
  claim if result { @moves == old @moves + [move] } else { identical(self, old self) }
  claim identical(@guesses, old @guesses)

  // No move makes a plan or rubs one out, and only serving changes it.
  claim (@plan is none) == (old @plan is none)
  claim move is :serve(_, _, _) or identical(@plan, old @plan)
  claim if result and move is :serve(child, cut, _) and old @plan is some(plan) {
    identical(@plan, some(plan.after_serving(old @progress.show.carving, child, cut)))
  }

  next = (copy @progress).after(move) else return false
  if move is :serve(child, cut, _) and @plan is some(plan) {
    @plan = plan.after_serving(@progress.show.carving, child, cut)
  }

  @progress = next
  @moves.push(move)
  true
}

// A stroke that isn't allowed does nothing.
pub fn Diary.chalk(edit self, stroke: Stroke) {
  // The slices, ropes, notes, questions and billing all follow from the progress.
  claim identical(@progress, old @progress) and identical(@moves, old @moves)
  claim identical(@guesses, old @guesses)

  carving = @progress.show.carving
  match stroke {
    :begin => if @plan is none and carving.waiting.size >= 2 { @plan = Plan.even(carving) }
    :swap(first, second) => if edit @plan is some(plan) {
      plan.swap(carving.slices.size, first, second)
    }
    :move_mark(place, cut) => if edit @plan is some(plan) {
      plan.move_mark(carving.slices.size, place, cut)
    }
    :rub_out => @plan = none
  }
}

// Writes down a guess, or clears it. This does nothing if the child has told their taste.
pub fn Diary.fill_in(edit self, child: Child, taste: Taste?) {
  // The slices, ropes, notes, questions and billing all follow from the progress.
  claim identical(@progress, old @progress) and identical(@moves, old @moves)
  claim identical(@plan, old @plan)

  claim if old @progress.show.notebook.taste_of(child) is none {
    knowledge_of(@progress.show.notebook, @guesses, child).taste() == taste
  } else {
    identical(self, old self)
  }

  // Nobody else's guess changes, with whatever notebook it's read.
  claim every notebook: Notebook {
    every other: Child {
      other == child
        or knowledge_of(notebook, @guesses, other) == knowledge_of(notebook, old @guesses, other)
    }
  }

  if @progress.show.notebook.taste_of(child) is not none { return }
  @guesses.retain(guess => guess.child != child)
  if taste is some(picked) { @guesses.push(Guess { child, taste: picked }) }
}

fn Diary.kept(self) -> Kept {
  Kept {
    moves: @moves,
    plan: @plan.map(plan => KeptPlan { order: plan.order, marks: plan.marks }),
    guesses: if @guesses.is_empty() { none } else { @guesses },
  }
}

pub fn Diary.to_text(self) -> Text {
  claim json.spells(result, @kept())

  json.encode(@kept())
}

// This is none unless what was kept is one cake, and begins with the served slices.
fn Kept.plan_for(self, carving: Carving) -> Plan? {
  kept = try @plan
  plan = try Plan.checked(kept.order, kept.marks)
  if plan.fits(carving) { plan } else { none }
}

// Carries on from what `to_text` gave. If that can't be read, or has a move that couldn't have been
// made, the cake starts afresh. A plan that couldn't have been chalked is only rubbed out.
pub fn resume(evening: Evening, text: Str) -> Diary {
  claim identical(result.progress.show.evening, evening)
  claim every found: Kept {
    if json.means(text, found) and outcome(evening, found.moves) is not none {
      identical(result.moves, found.moves)
        and identical(result.plan, found.plan_for(result.progress.show.carving))
        and identical(result.guesses, found.guesses else [])
    }
  }

  claim identical(result, Diary(evening)) or any found: Kept {
    json.means(text, found) and identical(result.moves, found.moves)
  }

  kept = json.try_decode<Kept>(text) else return Diary(evening)
  var progress = start_of(Show(evening))
  for at, move in kept.moves {
    invariant identical(outcome(evening, kept.moves[..at]), some(progress))
    invariant identical(progress.show.evening, evening)

    progress = progress.after(move) else {
      proof no_move_mends_a_bad_one(evening, kept.moves, at + 1)
      return Diary(evening)
    }
  }

  Diary {
    moves: kept.moves,
    progress,
    plan: kept.plan_for(progress.show.carving),
    guesses: kept.guesses else [],
  }
}

// The slices, ropes, notes, questions and billing all follow from a diary's progress.
pub proof fn coming_back_changes_nothing(diary: Diary, text: Str) {
  // This is what `to_text` claims.
  require json.spells(text, diary.kept())
  claim identical(resume(diary.progress.show.evening, text), diary)
}

// The text may be anything at all. That the slices make one cake is a claim of every Carving.
pub proof fn no_kept_text_makes_a_false_note(evening: Evening, text: Str) {
  claim resume(evening, text).progress.show.notebook.is_truthful(evening)
}
