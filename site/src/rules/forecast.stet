// What the player's notes say about a slice that hasn't been cut yet. It gives away no taste and no
// tattler that they haven't learned.
import ./cast { Child }
import ./envy { is_jealous, is_shortchanged }
import ./patter { Patter }
import ./show { Show }
import ./taste { Taste }

// The slice and its rivals, by the measure of the child who would get it.
pub data Scales {
  taste: Taste,
  slice: Size,
  // This is none if the child would believe that nothing is bigger.
  with_patter: Int?,
  best_plate: Size,
  left_over: Size,
}

pub data Forecast {
  scales: Scales?,
  jealous: List<Child>,
  shortchanged: List<Child>,
  unknown: List<Child>,
}

pub fn forecast(show: Show, child: Child, cut: Int, patter: Patter) -> Forecast {
  claim every named in result.jealous { show.notebook.taste_of(named) is not none }
  claim every named in result.shortchanged { show.notebook.taste_of(named) is not none }
  claim (result.scales is none) == (show.notebook.taste_of(child) is none)

  after = show.rehearse(child, cut, patter)
  known = Child.all.filter(other => show.notebook.taste_of(other) is not none)
  Forecast {
    scales: show.notebook.taste_of(child).map(taste => scales(after, child, taste)),
    jealous: known.filter(other => is_jealous(after, other)),
    shortchanged: known.filter(other => is_shortchanged(after, other)),
    unknown: Child.all.filter(other => not known.has(other)),
  }
}

fn scales(after: Show, child: Child, taste: Taste) -> Scales {
  slice = after.plate_size(child, child)
  rivals = Child.all.filter(other => other != child)
  Scales {
    taste,
    slice,
    with_patter: after.belief_of(child).tolerates(slice),
    best_plate: rivals.map(rival => after.plate_size(child, rival)).max() else 0,
    left_over: taste.measure(after.leftovers()),
  }
}
