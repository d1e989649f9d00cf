import codec
import sha256
import ./taste { count_of }

test "a number always gives the same cake, and the next gives another" {
  expect bake(7) == bake(7)
  expect bake(7).cake != bake(8).cake
  expect bake(1) == house_evening
}

fn fingerprint(evening: Evening) -> Text {
  parts = evening.cake.map(
    sliver => "{sliver.reach}{sliver.toppings.map(one => one.name).join("+")}"
  )
    + evening.honest_carving.slices.map(slice => "{evening.taste_of(slice.owner).name}{slice.to}")
    + evening.tattlers.map(tattler => "{tattler.name}")
  codec.hex(sha256.sha256(parts.join(" "))[..4])
}

// A kept evening is replayed on whatever its number bakes, so these must never change.
test "a number bakes the cake that it always has" {
  expect [1, 2, 3, 41, 1000, 999_999].map(number => fingerprint(bake(number)))
    == ["f7dd5a33", "82230e23", "d5006fa0", "3253ea4c", "6c5cc2b2", "0bc1d22d"]
}

test "the baker doesn't fall back on the house cake, and every taste has its turn" {
  set_time_limit(120s)
  var seen = Set<Taste>()
  for number in 2..200 {
    evening = bake(number)
    expect evening.cake != house_evening.cake
    for child in Child.all { seen.add(evening.taste_of(child)) }
  }

  expect seen.size == Taste.all.size
}

test "any cake is lopsided, has room for its toppings, and has one of each animal" (number: Int) {
  set_time_limit(120s)
  evening = bake(number)
  reaches = evening.cake.map(sliver => sliver.reach).sorted()
  expect reaches[34] - reaches[0] >= 5
  expect evening.cake.all(sliver => sliver.toppings.size <= 2)
  expect Set.of(evening.tattlers).size == 2
  for animal in [Topping.elephant, :lion, :seal] { expect count_of(animal, evening.cake) == 1 }
  for child in Child.all { expect evening.taste_of(child).child == child }
}
