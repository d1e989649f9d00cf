// Where the browser keeps the diaries. This file keeps the rule that what's saved wins: a tab takes
// up whatever another has saved, and never saves over an evening that it hasn't seen.
import storage
import tab
import ./rules/bakery { bake }
import ./rules/cast { Child }
import ./rules/diary { Diary, Move, Stroke, resume }
import ./rules/evening { Evening }
import ./rules/taste { Taste }

const key_prefix = "evening/"

// A move is overtaken, and dropped, if another tab had saved and this one hadn't heard.
pub type Outcome = made | not_allowed | overtaken

// One cake's diary, which is saved at each change and follows the other tabs. `on.interrupt` says
// that the cake or its moves have been replaced, or that a change was overtaken. `on.lose_plan`
// says that another tab has left no plan.
pub helper kept_diary(cake_number: Int, on.interrupt, on.lose_plan) {
  // What was saved for each cake when this tab last looked, or saved it itself.
  var last_seen = Map<Int, Text?>()

  // The diaries that the browser wouldn't take, by cake. Each lasts as long as the page does,
  // unless another tab saves that cake.
  var unsaved = Map<Int, Text>()

  pub var diary = diary_from(bake(cake_number), saved_text(cake_number))
  pub live is_unsaved = @unsaved.has(cake_number)

  task bring_out_cake {
    restart on cake_number

    @diary = diary_from(bake(cake_number), take_latest())
    on.interrupt()
  }

  live other_tabs = storage.watch(key_prefix, on.outside_change: follow_other_tabs())

  // A hidden tab may have been asleep, and heard nothing.
  task catch_up {
    run while tab.visible

    follow_other_tabs()
  }

  pub fn play(move: Move) -> Outcome {
    if @diary.play(move) { save() } else { :not_allowed }
  }

  // A drag makes many strokes that change nothing, and those aren't worth a save.
  pub fn chalk(stroke: Stroke) {
    earlier = @diary.plan
    @diary.chalk(stroke)
    if @diary.plan != earlier { _ = save() }
  }

  pub fn fill_in(child: Child, taste: Taste?) {
    @diary.fill_in(child, taste)
    _ = save()
  }

  // A change that the browser won't take is still made, and waits in `unsaved`.
  fn save() -> Outcome {
    if is_news(saved_text(cake_number)) {
      follow_other_tabs()
      on.interrupt()
      return :overtaken
    }

    text = @diary.to_text()
    if Storage.set(:local, key_of(cake_number), text) {
      @last_seen[cake_number] = text
      _ = @unsaved.swap_remove(cake_number)
    } else {
      @unsaved[cake_number] = text
    }

    :made
  }

  // No chalk, guess or move on another cake may end the scene that's being played here.
  fn follow_other_tabs() {
    text = take_latest()

    // Making the moves again has to find each slip that was gone back to, so it isn't done idly.
    if text == @diary.to_text() { return }
    latest = diary_from(@diary.progress.show.evening, text)
    has_moved = latest.moves != @diary.moves
    if has_moved or latest.plan != @diary.plan or latest.guesses != @diary.guesses {
      @diary = latest
    }

    if has_moved { on.interrupt() }
    if @diary.plan is none { on.lose_plan() }
  }

  // The text that this tab should go by. Another tab's save is seen from now on, and takes the
  // place of anything unsaved.
  fn take_latest() -> Text? {
    saved = saved_text(cake_number)
    if is_news(saved) { _ = @unsaved.swap_remove(cake_number) }
    @last_seen[cake_number] = saved
    if @unsaved.get(cake_number) is some(text) { text } else { saved }
  }

  // Whether another tab has saved since this one looked. Emptying the storage isn't a save.
  fn is_news(saved: Text?) -> Bool {
    saved is not none and @last_seen.get(cake_number) != some(saved)
  }
}

// Each cake has its own key, so neither a damaged diary nor a tab on another cake can spoil the
// rest.
fn key_of(cake_number: Int) -> Text { "{key_prefix}{cake_number}" }

// This is none for a cake that hasn't been played.
fn saved_text(cake_number: Int) -> Text? { Storage.get(:local, key_of(cake_number)) }

fn diary_from(evening: Evening, text: Text?) -> Diary {
  if text is some(kept) { resume(evening, kept) } else { Diary(evening) }
}
