// Where things are on the stage, in the units of its drawing.
import math { tau }
import ../rules/cake { Cake, Cut, sliver_count }
import ../rules/cast { Child }

pub const stage_width = 1100.0
pub const stage_height = 900.0
pub const stand = Point { x: 550.0, y: 522.0 }

// The cake is seen from above and in front, which squashes its top and shows its side.
pub const squash = 0.8
pub const cake_depth = 46.0
const units_per_centimeter = 11.8

pub data Point { x: F64, y: F64 }

pub fn Point.moved(self, across: F64, down: F64) -> Point { Point { x: @x + across, y: @y + down } }

pub fn Point.toward(self, other: Point, share: F64) -> Point {
  @moved((other.x - @x) * share, (other.y - @y) * share)
}

pub fn Point.distance_to(self, other: Point) -> F64 { (other.x - @x).hypot(other.y - @y) }

// As it's written in a path.
pub fn Point.xy(self) -> Text { "{@x.to_fixed(1)} {@y.to_fixed(1)}" }

pub data Bounds { center: Point, width: F64, height: F64 }

pub fn Point.box(self, width: F64, height: F64) -> Bounds { Bounds { center: self, width, height } }

// The same box, where what was its origin is now at this point.
pub fn Bounds.placed_at(self, origin: Point) -> Bounds {
  Bounds { ..self, center: origin.moved(@center.x, @center.y) }
}

pub fn Bounds.grown(self, wider: F64, taller: F64) -> Bounds {
  @center.box(@width + wider, @height + taller)
}

pub fn Bounds.left(self) -> F64 { @center.x - @width / 2.0 }

pub fn Bounds.right(self) -> F64 { @center.x + @width / 2.0 }

pub fn Bounds.top(self) -> F64 { @center.y - @height / 2.0 }

pub fn Bounds.bottom(self) -> F64 { @center.y + @height / 2.0 }

pub fn between(left: F64, top: F64, right: F64, bottom: F64) -> Bounds {
  Point { x: (left + right) / 2.0, y: (top + bottom) / 2.0 }.box(right - left, bottom - top)
}

// How deep two boxes are in each other, which is 0 if they're apart.
pub fn Bounds.overlap(self, other: Bounds) -> F64 {
  across = (@width + other.width) / 2.0 - (@center.x - other.center.x).abs()
  down = (@height + other.height) / 2.0 - (@center.y - other.center.y).abs()
  max(min(across, down), 0.0)
}

// A point on top of the cake, measured from the hub where all the slivers meet. `around` counts
// slivers clockwise from the notch, which is at the back.
pub fn on_top(around: F64, radius: F64) -> Point {
  angle = tau * around / F64(sliver_count)
  Point { x: radius * angle.sin(), y: -radius * angle.cos() * squash }
}

// Of the cuts from `first` to `last`, the one that points most nearly at a place on top of the
// cake.
pub fn cut_toward(place: Point, first: Int, last: Int) -> Int {
  bearing = place.x.atan2(-place.y / squash)
  cuts = List.filled_by(last - first + 1, i => first + i)
  cuts.max_by(cut => (tau * F64(cut) / F64(sliver_count) - bearing).cos()) else first
}

pub fn radius_of(cake: Cake, sliver: Int) -> F64 {
  F64(cake[sliver.floor_mod(sliver_count)].reach) * units_per_centimeter
}

// A cut's length is a blend of the slivers near it, which keeps the crust smooth.
pub fn radius_at(cake: Cake, cut: Int) -> F64 {
  near = radius_of(cake, cut - 1) + radius_of(cake, cut)
  far = radius_of(cake, cut - 2) + radius_of(cake, cut + 1)
  (3.0 * near + far) / 8.0
}

pub fn crust_at(cake: Cake, cut: Int) -> Point { on_top(F64(cut), radius_at(cake, cut)) }

// The path round the top of a piece.
pub fn outline(cake: Cake, from: Cut, to: Cut) -> Text {
  var path = "M 0 0"
  for cut in from..=to { path.add(" L {crust_at(cake, cut).xy()}") }
  path + " Z"
}

// The box round a piece, with its side.
pub fn bounds(cake: Cake, from: Cut, to: Cut) -> Bounds {
  var left = 0.0, right = 0.0, top = 0.0, bottom = cake_depth
  for cut in from..=to {
    point = crust_at(cake, cut)
    (left, right) = (min(left, point.x), max(right, point.x))
    (top, bottom) = (min(top, point.y), max(bottom, point.y + cake_depth))
  }

  between(left, top, right, bottom)
}

// The hub is off center, by as much as it takes to keep a lopsided cake on its stand.
pub fn hub(cake: Cake) -> Point {
  center = bounds(cake, 0, sliver_count).center
  stand.moved(-center.x, -center.y - cake_depth / 2.0)
}

// The middle of the floor on which a child and their plate stand.
pub table booth_of(child: Child) -> Point {
  :olga     => Point { x: 550.0, y: 160.0 }
  :pip      => Point { x: 895.0, y: 236.0 }
  :cinder   => Point { x: 970.0, y: 548.0 }
  :tuppence => Point { x: 770.0, y: 838.0 }
  :mimi     => Point { x: 330.0, y: 838.0 }
  :presto   => Point { x: 130.0, y: 548.0 }
  :lofty    => Point { x: 205.0, y: 236.0 }
}

// A plate is on the side of its child that's nearer the cake.
fn inward(child: Child) -> F64 {
  if booth_of(child).x > stand.x { -1.0 } else { 1.0 }
}

pub fn feet_of(child: Child) -> Point { booth_of(child).moved(-50.0 * inward(child), 0.0) }

pub fn plate_of(child: Child) -> Point { booth_of(child).moved(54.0 * inward(child), -46.0) }

// A served slice is shrunk to fit this box, which is just above the middle of its plate.
pub fn helping_of(child: Child) -> Bounds { plate_of(child).moved(0.0, -12.0).box(116.0, 100.0) }

// A nameplate's paper, measured from its booth.
pub const nameplate_box = between(-108.0, 0.0, 108.0, 52.0)

// A badge is over its child's plate, except in front of the stand, which would hide it there.
pub fn badge_of(child: Child) -> Point {
  if child is :tuppence | :mimi {
    feet_of(child).moved(-105.0 * inward(child), -70.0)
  } else {
    plate_of(child).moved(0.0, -80.0)
  }
}

// A tattler's badge, measured from its place.
pub const badge_box = between(-34.0, -12.0, 34.0, 11.0)

// A badge is tilted, and it grows on a phone, so it needs more room than its box.
pub fn room_for_badge(child: Child) -> Bounds {
  badge_of(child).box(badge_box.width + 40.0, badge_box.height + 15.0)
}
