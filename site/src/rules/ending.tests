import random
import ./bakery { bake }
import ./cast { Child }
import ./house { house_evening, served_in_order }

fn can_follow(cuts: [Int]) -> Bool { can_end_fairly(house_evening, served_in_order(cuts).carving) }

test "any fair division counts, even one with a tie or with none of the poster's cuts" {
  expect can_follow([]) and can_follow([5, 9, 15, 19, 23, 29, 35])
  expect can_follow([2, 8, 14, 17, 21]) and not can_follow([2, 8, 14, 17, 21, 30])
  expect can_follow([5, 9]) and not can_follow([5, 9, 13]) and not can_follow([5, 11])
  expect not can_follow([5, 9, 15, 19, 23, 30, 35])
}

// Tries every way to go on, and gives up only once a child who has been served is jealous.
fn by_trying_everything(evening: Evening, carving: Carving) -> Bool {
  for own in carving.slices {
    size = evening.plate_size(carving, own.owner, own.owner)
    if Child.all.any(plate => evening.plate_size(carving, own.owner, plate) > size) { return false }
  }

  for child in carving.waiting {
    for cut in carving.edge..=sliver_count {
      var next = copy carving
      if next.serve(child, cut) and by_trying_everything(evening, next) { return true }
    }
  }

  carving.waiting.is_empty()
}

test "the search's shortcuts lose no fair ending" (number: u8, seed: Int) {
  set_time_limit(120s)
  evening = bake(number)
  var carving = Carving(), rng = random.new(seed)

  // Near misses make the close calls, and four slices leave few enough ways to try them all.
  for slice in evening.honest_carving.slices {
    expect carving.serve(slice.owner, carving.within_swing(slice.to + rng.below(3) - 1))
    if carving.slices.size < 4 { continue }
    expect can_end_fairly(evening, carving) == by_trying_everything(evening, carving)
  }
}
