// What the player has learned, marked on the cake that's still on the stand.
import ./art/geometry { Point, feet_of, hub, on_top, radius_of }
import ./art/sponge { placed_toppings }
import ./rules/cake { Topping, sliver_count }
import ./rules/cast { Child }
import ./rules/show { Show }
import ./rules/taste { Taste }

table animal_for(taste: Taste) -> Topping? {
  :elephant => :elephant
  :lion     => :lion
  :seal     => :seal
  else      => none
}

// Where the animal that Mimi was looking at stands. It's none once that has been served.
pub fn watched_animal(show: Show) -> Point? {
  animal = try animal_for(show.evening.taste_of(:tuppence))
  left = placed_toppings(show.evening.cake, show.carving.edge, sliver_count)
  (at, _) = try left.first_where(((_, topping)) => topping == animal)
  hub(show.evening.cake).moved(at.x, at.y - 10.0)
}

// Where each flag is planted, measured from the hub.
pub fn flags(show: Show) -> List<(Child, Point)> {
  show.carving.waiting.filter_map(child => {
    sliver = try show.notebook.spot_of(child)
    if sliver < show.carving.edge { return none }
    (child, on_top(F64(sliver) + 0.5, radius_of(show.evening.cake, sliver) * 0.97))
  })
}

pub view Clues(show: Show) {
  live cake = show.evening.cake

  if show.notebook.taste_of(:tuppence) is not none and watched_animal(show) is some(animal) {
    eyes = feet_of(:mimi).moved(24.0, -112.0)
    <path
      class="line glance"
      d="M {eyes.xy()} L {animal.toward(eyes, 30.0 / animal.distance_to(eyes)).xy()}"
    />
    <circle class="line glance" cx={animal.x} cy={animal.y} r="30"/>
  }
  for (child, at) in flags(show) key child {
    <g class="flag child-{child.name}" transform="translate({hub(@cake).moved(at.x, at.y).xy()})">
      <path class="costume" d="M 0 0 V -54 H 36 l -7 13 l 7 13 H 0"/>
      <text class="ink flat" x="15" y="-35">{child.monogram()}</text>
    </g>
  }
}
