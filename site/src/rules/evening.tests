import ./house { house_evening }

const order: List<Child> = [:pip, :lofty, :olga, :presto, :tuppence, :cinder, :mimi]

fn is_accepted(cuts: [Int]) -> Bool {
  var carving = Carving()
  for i, cut in cuts { expect carving.serve(order[i], cut) }
  Evening.checked(house_evening.cake, house_evening.tastes, carving, []) is not none
}

test "an evening needs a whole carving in which everyone wins outright" {
  expect is_accepted([5, 9, 15, 19, 23, 27, 35])
  expect not is_accepted([5, 9, 15, 19, 23, 27])
  expect not is_accepted([])

  // Here Mimi's slice is only as wide as Olga's and Cinder's.
  expect not is_accepted([5, 9, 15, 19, 23, 29, 35])
}

test "a plate is measured by the judge's taste, and not its owner's" {
  carving = house_evening.honest_carving
  expect order.map(plate => house_evening.plate_size(carving, :pip, plate)) == [5, 1, 1, 1, 1, 0, 1]
  expect house_evening.plate_size(Carving(), :olga, :olga) == 0
}
