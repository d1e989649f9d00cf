// Bakes the cake that has a given number. The baker picks the honest division first, and then moves
// toppings about until it pleases everyone. Stopping there keeps the margins narrow.
import math { tau }
import random { Rng }
import ./cake { Cake, Sliver, Topping, sliver_count }
import ./carving { Carving }
import ./cast { Child, child_count }
import ./evening { Evening, Tastes, tattler_count }
import ./house { house_evening }
import ./taste { Taste }

const most_tries = 1000
const most_moves = 1500
const thinnest_share = 3
const toppings_per_sliver = 2

table stock(topping: Topping) -> Int {
  :cherry                     => 13
  :candle or :star            => 9
  :rose                       => 7
  :elephant or :lion or :seal => 1
}

// Cake 1 is the house cake, which also stands in if the baker ever runs out of tries.
pub fn bake(number: Int) -> Evening {
  if number == 1 { return house_evening }
  var rng = random.new(number)
  tastes = pick_tastes(edit rng)
  for _ in 0..most_tries {
    if try_a_cake(edit rng, tastes) is some(evening) { return evening }
  }

  house_evening
}

fn try_a_cake(edit rng: Rng, tastes: Tastes) -> Evening? {
  var cake: Cake = lopsided_sponge(edit rng)
  shape_tastes = tastes.filter(is_about_shape)
  carving = pick_carving(edit rng, cake, shape_tastes)

  // No topping would make up for the wrong shape.
  if shortfall(cake, shape_tastes, carving) > 0 { return none }
  for topping in Topping.all {
    for _ in 0..stock(topping) { _ = drop_somewhere(edit rng, edit cake, topping) }
  }

  rearrange(edit rng, edit cake, tastes.filter(taste => not is_about_shape(taste)), carving)
  Evening.checked(cake, tastes, carving, rng.sample(Child.all, tattler_count))
}

fn is_about_shape(taste: Taste) -> Bool { taste is :weight | :width | :length }

fn pick_tastes(edit rng: Rng) -> Tastes {
  Child.all.map(child => {
    rng.choice(Taste.all.filter(taste => taste.child == child)) else panic("a child has no taste")
  })
}

// One long wave makes the cake lean, and a short one makes it lumpy.
fn lopsided_sponge(edit rng: Rng) -> Cake {
  (lean, lump, lumps) = (rng.float() * tau, rng.float() * tau, F64(rng.between(2, 4)))
  List.filled_by(sliver_count, i => {
    angle = tau * F64(i) / F64(sliver_count)
    reach = 19.6 + 3.6 * (angle + lean).sin() + 1.6 * (angle * lumps + lump).sin()
    Sliver { reach: reach.round().to_int_clamped(14, 25) }
  })
}

// Whoever judges by shape gets the slice that they like best, and the others draw lots.
fn pick_carving(edit rng: Rng, cake: Cake, shape_tastes: [Taste]) -> Carving {
  cuts = pick_cuts(edit rng)
  var owners = rng.sample(Child.all, child_count)
  for taste in shape_tastes {
    sizes = List.filled_by(child_count, i => taste.measure(cake[cuts[i]..cuts[i + 1]]))
    best = sizes.find_where(size => size == sizes.max()) else panic("there are no slices")
    owners.swap(best, owners.find(taste.child) else panic("a child is missing"))
  }

  var carving = Carving()
  for i, child in owners {
    if not carving.serve(child, cuts[i + 1]) { panic("the cuts don't make a cake") }
  }

  carving
}

// The first and the last of these are the notch.
fn pick_cuts(edit rng: Rng) -> List<Int> {
  var widths = List.filled(child_count, thinnest_share)
  while widths.sum() < sliver_count { widths[rng.below(child_count)] += 1 }
  List.filled_by(child_count + 1, i => widths[..i].sum())
}

// Puts the topping on a sliver that has room, and returns which.
fn drop_somewhere(edit rng: Rng, edit cake: Cake, topping: Topping) -> Int {
  loop {
    at = rng.below(sliver_count)
    if cake[at].toppings.size < toppings_per_sliver {
      cake[at].toppings.push(topping)
      return at
    }
  }
}

// Moves one topping at a time, and takes back any move that makes the carving less fair.
fn rearrange(edit rng: Rng, edit cake: Cake, tastes: [Taste], carving: Carving) {
  var least = shortfall(cake, tastes, carving)
  for _ in 0..most_moves {
    if least == 0 { return }
    from = rng.below(sliver_count)
    if cake[from].toppings.is_empty() { continue }
    topping = cake[from].toppings.remove(0)
    to = drop_somewhere(edit rng, edit cake, topping)
    now = shortfall(cake, tastes, carving)
    if now <= least {
      least = now
    } else {
      _ = cake[to].toppings.pop()
      cake[from].toppings.push(topping)
    }
  }
}

// How far the children who have these tastes are from winning outright.
fn shortfall(cake: Cake, tastes: [Taste], carving: Carving) -> Int {
  tastes.sum(taste => {
    own = carving.slice_of(taste.child) else panic("the carving isn't finished")
    own_size = taste.size_of(cake, own)
    carving.slices.sum(other => {
      if other == own { 0 } else { max(taste.size_of(cake, other) + 1 - own_size, 0) }
    })
  })
}
