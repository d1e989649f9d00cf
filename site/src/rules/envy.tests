import ./bakery { bake }
import ./house { house_evening }
import ./patter { Patter }

fn ends(show: Show) -> List<(Child, Child)> { ropes(show).map(rope => rope.ends()) }

test "the first plate is coveted by just those who see something on it" {
  var show = Show(house_evening)
  expect ropes(show).is_empty()

  // These two slivers have three cherries, and nothing else.
  expect show.serve(:pip, 2, :praise)
  expect ends(show) == [(:olga, :pip), (:mimi, :pip), (:lofty, :pip)]
}

test "a waiting child's rope tightens as the cake runs out" {
  var show = Show(house_evening)

  // Olga gets five of the ten cherries, so Pip could still just match her.
  expect show.serve(:olga, 5, :praise)
  expect ropes_from(show, :pip) == [Rope { child: :pip, plate: :olga, tension: 83 }]
  expect show.serve(:lofty, 9, :praise)
  expect ropes_from(show, :pip).map(rope => rope.tension) == [100, 20]
  expect not is_jealous(show, :pip)
}

test "a rope hangs by the child's hope, and a tie leaves it slack" {
  (cut, tension) = each((10, 47), (15, 93), (16, 100))
  var show = Show(house_evening)

  // Mimi could still get 20, 15 or 14 slivers.
  expect show.serve(:olga, cut, :praise)
  expect ropes_from(show, :mimi) == [Rope { child: :mimi, plate: :olga, tension }]
}

test "each waiting child hopes by their own taste" {
  var show = Show(house_evening)
  expect show.serve(:olga, 17, :praise)
  expect [Child.mimi, :presto, :cinder].map(
    child => (show.plate_size(child, :olga), show.hope_of(child))
  ) == [(17, 13), (4, 3), (2, 5)]
}

test "patter snaps a rope only if it closes the gap" {
  for (patter, is_content) in [(Patter.praise, false), (Patter.secret, true), (Patter.fib, true)] {
    var show = Show(house_evening)

    // Olga gets three cherries, and Pip two.
    expect show.serve(:olga, 2, :praise) and show.serve(:pip, 4, patter)
    expect is_jealous(show, :pip) == not is_content
    expect ropes_from(show, :pip).count(rope => rope.is_taut()) == if is_content { 0 } else { 1 }
  }
}

test "twice nothing is nothing" {
  var show = Show(house_evening)

  // Olga gets three cherries, and Pip none.
  expect show.serve(:olga, 2, :praise) and show.serve(:pip, 3, :fib)
  expect not is_jealous(show, :pip)
  expect show.serve(:mimi, 4, :fib)
  expect ropes_from(show, :pip).map(rope => rope.plate) == [:olga, :mimi]
}

test "the honest carving of any cake can be served, and leaves no ropes" (
  number: u16,
  patters: [Patter; 7],
) {
  var show = Show(bake(number))
  for i, slice in copy show.evening.honest_carving.slices {
    expect show.serve(slice.owner, slice.to, patters[i])
  }

  expect show.is_over() and ropes(show).is_empty()
}
