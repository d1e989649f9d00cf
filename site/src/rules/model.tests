// Plays whole evenings against a plain model, which is written from the rules in README.md and
// measures and judges the plates with none of the game's code.
import random { Rng }
import ./bakery { bake }
import ./billing { Billing, billing_of }
import ./cake { Sliver, Topping }
import ./cast { Child }
import ./envy { Rope, ropes }
import ./evening { Evening }
import ./forecast { forecast }
import ./guesses { Guess }
import ./patter { Patter }
import ./show { Show }
import ./taste { Taste }

data Plate { child: Child, piece: List<Sliver>, patter: Patter }

// A child who is in `supposed` has that taste in place of their own.
type Model {
  evening: Evening,
  stand: List<Sliver>,
  plates: List<Plate> = [],
  supposed: Map<Child, Taste> = Map(),
}

fn Model.taste_of(self, child: Child) -> Taste {
  @supposed.get(child) else @evening.taste_of(child)
}

fn size_by(taste: Taste, piece: [Sliver]) -> Int {
  toppings = piece.flat_map(sliver => sliver.toppings)
  match taste {
    :weight => piece.sum(sliver => sliver.reach.pow(2) / 10)
    :width => piece.size
    :length => piece.max_by(sliver => sliver.reach)?.reach else 0
    :bareness => piece.count(sliver => sliver.toppings.size == 0)
    :crowd => toppings.size
    :variety => Set.of(toppings).size
    // The other tastes are named for the topping that they count.
    else => toppings.count(topping => taste.name == topping.one or taste.name == topping.many)
  }
}

fn Model.serve(edit self, child: Child, width: Int, patter: Patter) {
  @plates.push(Plate { child, piece: @stand[..width], patter })
  @stand.remove_range(0, width)
}

fn Model.is_caught(self) -> Bool {
  first_fib = @plates.find_where(plate => plate.patter == :fib) else return false
  @plates[first_fib + 1..].any(plate => @evening.tattlers.has(plate.child))
}

// How big the patter makes a slice seem, in percent. A lone fib has no limit.
fn Model.puff(self, patter: Patter) -> Int? {
  if @is_caught() { return 100 }
  secrets = @plates.count(plate => plate.patter == :secret)
  fibs = @plates.count(plate => plate.patter == :fib)
  match patter {
    :praise => 125
    :secret => if secrets < 3 { 100 + 100 / secrets } else { 100 }
    :fib if fibs == 1 => none
    :fib => if fibs == 2 { 200 } else { 100 }
  }
}

// Whether that many children can share that many slivers, with some for each and none left over.
fn can_share(children: Int, slivers: Int) -> Bool {
  if children == 0 { slivers == 0 } else { slivers >= children }
}

// Tries every piece of the stand, at every place in the order.
fn Model.hope(self, child: Child) -> Int {
  others = 6 - @plates.size
  var best = 0
  for from in 0..@stand.size {
    for to in from + 1..=@stand.size {
      for ahead in 0..=others {
        if can_share(ahead, from) and can_share(others - ahead, @stand.size - to) {
          best = max(best, size_by(@taste_of(child), @stand[from..to]))
          break
        }
      }
    }
  }

  best
}

fn Model.tension(self, child: Child, rival: Plate) -> Int? {
  taste = @taste_of(child)
  wanted = size_by(taste, rival.piece)
  own = @plates.first_where(plate => plate.child == child) else {
    return if wanted == 0 { none } else { min(100 * wanted / (@hope(child) + 1), 100) }
  }

  percent = try @puff(own.patter)
  if 100 * wanted > percent * size_by(taste, own.piece) { 100 } else { none }
}

// Once six are served, whether one of them would rather have what's left for the last child.
fn Model.envies_the_rest(self, child: Child) -> Bool {
  @plates.size == 6
    and @plates.any(plate => plate.child == child)
    and @tension(child, Plate { child, piece: @stand, patter: :praise }) == 100
}

fn Model.ropes(self) -> List<Rope> {
  var strung = List<Rope>()
  for child in Child.all {
    for rival in @plates.sorted_by(plate => Int(plate.child)) {
      tension = @tension(child, rival) else continue
      strung.push(Rope { child, plate: rival.child, tension })
    }
  }

  strung
}

fn Model.billing(self) -> Billing {
  jealous = Set.of(@ropes().map(rope => rope.child)).size
  if jealous > 0 {
    return if jealous > 2 { :riot } else { :scuffle }
  }

  is_fair = @plates.all(own => {
    taste = @evening.taste_of(own.child)
    @plates.all(rival => size_by(taste, rival.piece) <= size_by(taste, own.piece))
  })

  if @plates.any(plate => plate.patter == :fib) {
    return if is_fair { :needless_fibber } else { :humbug }
  }

  if is_fair { :wonder } else { :silver_tongue }
}

// Each cut misses the honest one by up to `wobble` slivers, since near misses make the close calls.
fn play(evening: Evening, order: [Child], wobble: Int, edit rng: Rng) -> Billing {
  var show = Show(evening), model = Model { evening, stand: evening.cake }

  // Half of the nights have no fib, or nearly all would have one.
  patters = Patter.all[..2 + rng.below(2)]
  for i, child in order {
    aim = evening.honest_carving.slices[i].to + rng.below(2 * wobble + 1) - wobble
    (cut, patter) = (show.carving.within_swing(aim), patters[rng.below(patters.size)])
    model.serve(child, cut - show.carving.edge, patter)
    expect show.serve(child, cut, patter)
    expect ropes(show) == model.ropes()
  }

  expect model.stand.is_empty() and billing_of(show) == model.billing()
  model.billing()
}

test "any cake, cut in any order, has the model's ropes and billing" (number: u16, seed: Int) {
  set_time_limit(120s)
  var rng = random.new(seed)
  order = rng.sample(Child.all, 7)
  _ = play(bake(number), order, rng.below(20), edit rng)
}

test "near misses have the model's ropes, and reach every billing" {
  set_time_limit(120s)
  var rng = random.new(1), earned = Set<Billing>()
  for number in 1..=11 {
    evening = bake(number)
    order = evening.honest_carving.slices.map(slice => slice.owner)
    for round in 0..30 { earned.add(play(evening, order, round % 3, edit rng)) }
  }

  expect Billing.all.filter(billing => earned.has(billing)) == Billing.all
}

test "the forecast names whoever would be upset if the guesses were right" (number: u8, seed: Int) {
  set_time_limit(120s)
  var show = Show(bake(number)), rng = random.new(seed)
  var model = Model { evening: show.evening, stand: show.evening.cake }
  told = rng.sample(Child.all, rng.below(4))
  for child in told { expect show.ask(child, :taste) }
  guesses = rng.sample(Child.all, rng.below(8))
    .map(child => Guess { child, taste: Taste.all[rng.below(13)] })
  for guess in guesses {
    if not told.has(guess.child) { model.supposed[guess.child] = guess.taste }
  }

  // There are no fibs, since the forecast doesn't know who would repeat one.
  for child in rng.sample(Child.all, 7) {
    cut = show.carving.within_swing(show.carving.edge + rng.below(10))
    patter = Patter.all[rng.below(2)]
    expected = forecast(show, guesses, child, cut, patter)
    model.serve(child, cut - show.carving.edge, patter)
    expect show.serve(child, cut, patter)

    taut = model.ropes().filter(rope => rope.tension == 100).map(rope => rope.child)
    upset = Child.all
      .filter(other => told.has(other) or model.supposed.has(other))
      .filter(other => taut.has(other) or model.envies_the_rest(other))
    expect expected.jealous == upset.filter(other => show.carving.has_served(other))
    expect expected.shortchanged == upset.filter(other => show.carving.waiting.has(other))
  }
}
