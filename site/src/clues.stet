// What the player has learned, marked on the cake that's still on the stand.
import ./art/flag { Flag, FlagBanner }
import ./art/geometry { Point, feet_of, hub }
import ./art/sponge { placed_toppings }
import ./rules/cake { Topping, sliver_count }
import ./rules/show { Show }
import ./rules/taste { Taste }

table animal_for(taste: Taste) -> Topping? {
  :elephant => :elephant
  :lion     => :lion
  :seal     => :seal
  else      => none
}

// Where the animal that Mimi was looking at stands. It's none once that has been served.
pub fn watched_animal(show: Show) -> Point? {
  animal = try animal_for(show.evening.taste_of(:tuppence))
  left = placed_toppings(show.evening.cake, show.carving.edge, sliver_count)
  (at, _) = try left.first_where(((_, topping)) => topping == animal)
  hub(show.evening.cake).moved(at.x, at.y - 10.0)
}

pub fn flags(show: Show) -> List<Flag> {
  show.carving.waiting.filter_map(child => {
    sliver = try show.notebook.spot_of(child)
    if sliver < show.carving.edge { return none }
    Flag(show.evening.cake, child, sliver)
  })
}

pub view Clues(show: Show) {
  if show.notebook.taste_of(:tuppence) is not none and watched_animal(show) is some(animal) {
    eyes = feet_of(:mimi).moved(24.0, -112.0)
    <path
      class="line glance"
      d="M {eyes.xy()} L {animal.toward(eyes, 30.0 / animal.distance_to(eyes)).xy()}"
    />
    <circle class="line glance" cx={animal.x} cy={animal.y} r="30"/>
  }
  for flag in flags(show) { <FlagBanner cake={show.evening.cake} flag={flag}/> }
}
