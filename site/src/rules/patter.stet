// What the player says over a slice, and how much of it is believed.

pub type Patter = praise | secret | fib

// How big a child believes their own slice to be.
pub type Belief = as_it_is | quarter_bigger | half_bigger | twice_as_big | unbeatable

// A secret or a fib is worth less once someone else has been told one. After a fib is exposed, no
// patter is believed.
pub table belief_in(patter: Patter, times_told: Int, is_exposed: Bool) -> Belief {
  _       | _ | true => :as_it_is
  :praise | _ | _    => :quarter_bigger
  :secret | 1 | _    => :twice_as_big
  :secret | 2 | _    => :half_bigger
  :secret | _ | _    => :as_it_is
  :fib    | 1 | _    => :unbeatable
  :fib    | 2 | _    => :twice_as_big
  :fib    | _ | _    => :as_it_is
}

// The biggest plate that a child can look at calmly, given the true size of their own. It's none if
// there's no limit.
pub fn Belief.tolerates(self, own: Size) -> Int? {
  // No patter makes a slice seem smaller than it is.
  claim if result is some(limit) { own <= limit <= 2 * own }
  claim (result is none) == (self == :unbeatable)

  // Each adds just what the playbill promises, rounded down.
  claim if result is some(limit) {
    match self {
      :quarter_bigger => 4 * limit <= 5 * own < 4 * (limit + 1)
      :half_bigger => 2 * limit <= 3 * own < 2 * (limit + 1)
      :twice_as_big => limit == 2 * own
      else => limit == own
    }
  }

  match self {
    :as_it_is => own
    :quarter_bigger => own + own / 4
    :half_bigger => own + own / 2
    :twice_as_big => 2 * own
    :unbeatable => none
  }
}
