// Everything that the player has done to one cake. Only the moves are kept between visits, and the
// rest is had by making them again. So whatever was kept, it can't give a false note, or a show
// that couldn't have been played.
import json { Json }
import ./cast { Child }
import ./evening { Evening }
import ./notebook { Question }
import ./patter { Patter }
import ./show { Show }

pub type Move = ask(Child, Question) | serve(child: Child, cut: Int, patter: Patter) | bow | encore

data Kept { moves: List<Move> }
Kept is Json { is_saved = true }

// Where the moves have led. `before` is the show as it was before the latest slice.
pub data Progress { show: Show, before: Show, has_bowed: Bool = false }

fn start_of(show: Show) -> Progress { Progress { show, before: show } }

// This is none if the move isn't allowed.
fn Progress.after(take self, move: Move) -> Progress? {
  match move {
    :ask(child, question) => if not @show.ask(child, question) { return none }
    :serve(child, cut, patter) => {
      @before = @show
      if not @show.serve(child, cut, patter) { return none }
    }
    :bow => {
      if @has_bowed or not @show.is_over() { return none }
      @has_bowed = true
    }
    :encore => {
      // With no slice served, it would only be a way to ask again.
      if @show.carving.slices.is_empty() { return none }
      return start_of(@show.encore())
    }
  }

  self
}

pub type Diary { pub readonly moves: List<Move> = [], pub readonly progress: Progress }

pub fn Diary.new(evening: Evening) -> Diary { Diary { progress: start_of(Show(evening)) } }

// Makes the move and writes it down. Returns false if it isn't allowed.
pub fn Diary.play(edit self, move: Move) -> Bool {
  @progress = (copy @progress).after(move) else return false
  @moves.push(move)
  true
}

pub fn Diary.to_text(self) -> Text { json.encode(Kept { moves: @moves }) }

// Carries on from what `to_text` gave. If that can't be read, or has a move that couldn't have been
// made, the cake starts afresh.
pub fn resume(evening: Evening, text: Str) -> Diary {
  kept = json.try_decode<Kept>(text) else return Diary(evening)
  var progress = start_of(Show(evening))
  for move in kept.moves { progress = progress.after(move) else return Diary(evening) }
  Diary { moves: kept.moves, progress }
}
