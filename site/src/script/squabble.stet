// Writes the squabble that follows a slice, from what that slice changed.
import ../rules/cast { Child }
import ../rules/envy { Rope, is_jealous, ropes, ropes_from }
import ../rules/patter { Patter }
import ../rules/show { Show }
import ./lines

const most_complaints = 2

// The speaker is none for the player.
pub data Line { speaker: Child?, words: Text }

pub fn squabble(before: Show, after: Show) -> List<Line> {
  pitch = after.pitches.get(before.pitches.size) else return []
  var said: List<Line> = [Line { speaker: none, words: lines.pitch(pitch.child, pitch.patter) }]
  said += backfire(before, after, pitch.patter)
  if not is_jealous(after, pitch.child) {
    said.push(Line { speaker: pitch.child, words: lines.triumph(pitch.child, version(after)) })
  }

  grievances = new_grievances(before, after, pitch.child)
  for rope in grievances {
    said.push(Line { speaker: rope.child, words: complaint(after, rope) })
  }

  last = grievances.last() else return said + heckling(after, pitch.child)
  said + [retort(after, last)]
}

// This varies the lines from one carving to another.
fn version(show: Show) -> Bool { show.carving.edge % 2 == 0 }

// What's said when a fib comes out, or a secret or a fib turns out not to be the only one.
fn backfire(before: Show, after: Show, patter: Patter) -> List<Line> {
  if before.exposure is not none { return [] }
  if after.exposure is some(exposure) {
    return [
      Line { speaker: exposure.tattler, words: lines.tattling(exposure.dupe) },
      Line { speaker: exposure.dupe, words: lines.disillusion(exposure.dupe) },
    ]
  }

  earlier = before.pitches.last_where(pitch => pitch.patter == patter) else return []
  words = lines.misgiving(patter, after.times_told(patter)) else return []
  [Line { speaker: earlier.child, words }]
}

// Each child's worst rope that has only now become a grievance. Whoever was served speaks first.
fn new_grievances(before: Show, after: Show, served: Child) -> List<Rope> {
  var found = Child.all.filter_map(child => {
    old_ropes = if child == served { List<Rope>() } else { ropes_from(before, child) }
    fresh = ropes_from(after, child).filter(rope => rope.is_taut() and not old_ropes.has(rope))
    fresh.max_by(rope => after.plate_size(child, rope.plate))
  })

  found.sort_by(rope => rope.child != served)
  found.truncate(min(found.size, most_complaints))
  found
}

fn complaint(show: Show, rope: Rope) -> Text {
  taste = show.evening.taste_of(rope.child)
  theirs = if rope.child == :tuppence {
    "{taste.motto}, and Mimi was LOOKING at it"
  } else {
    taste.amount(show.plate_size(rope.child, rope.plate))
  }

  figures = if not show.carving.has_served(rope.child) {
    "{theirs}, and the most I can still get is {or_none(show.hope_of(rope.child))}"
  } else if rope.child == :tuppence {
    theirs
  } else {
    "{theirs}, and I got {or_none(show.plate_size(rope.child, rope.child))}"
  }

  "{rope.plate.called} got {figures}! {lines.outrage(rope.child, version(show))}"
}

fn or_none(size: Int) -> Text {
  if size == 0 { "none" } else { "{size}" }
}

fn heckling(show: Show, served: Child) -> List<Line> {
  hopeful = ropes(show).filter(rope => rope.plate == served and not rope.is_taut())
  if hopeful.is_empty() { return [] }
  rope = hopeful[show.carving.edge % hopeful.size]
  words = lines.heckle(rope.child, show.pitches.size % 2 == 0)
  [Line { speaker: rope.child, words }, retort(show, rope)]
}

// The owner of the coveted plate answers back.
fn retort(show: Show, rope: Rope) -> Line {
  Line { speaker: rope.plate, words: lines.retort(rope.plate, rope.child, version(show)) }
}
