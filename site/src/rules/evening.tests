import ./house { honest_cuts, house_evening, served_in_order, usual_order }

fn is_accepted(cuts: [Int]) -> Bool {
  carving = served_in_order(cuts).carving
  Evening.checked(house_evening.cake, house_evening.tastes, carving, house_evening.tattlers)
    is not none
}

test "an evening needs a whole carving in which everyone wins outright" {
  expect is_accepted(honest_cuts)
  expect not is_accepted(honest_cuts[..6])
  expect not is_accepted([])

  // Here Mimi's slice is only as wide as Olga's and Cinder's.
  expect not is_accepted([5, 9, 15, 19, 23, 29, 35])
}

fn can_cast(tastes: Tastes, tattlers: [Child]) -> Bool {
  (cake, carving) = (house_evening.cake, house_evening.honest_carving)

  // The carving still pleases everyone, so only the casting can be at fault.
  expect is_seven_biggest(cake, tastes, carving)
  Evening.checked(cake, tastes, carving, tattlers) is not none
}

fn tastes_with(child: Child, taste: Taste) -> Tastes {
  Child.all.map(other => if other == child { taste } else { house_evening.taste_of(other) })
}

test "a child can't have another's taste, even one that nobody holds tonight" {
  expect not can_cast(tastes_with(:olga, :lion), [:pip, :mimi])
  expect not can_cast(tastes_with(:mimi, :seal), [:pip, :mimi])
}

test "an evening has two different tattlers" {
  tastes = house_evening.tastes
  expect can_cast(tastes, [:pip, :mimi])
  expect not can_cast(tastes, []) and not can_cast(tastes, [:pip])
  expect not can_cast(tastes, [:pip, :pip]) and not can_cast(tastes, [:pip, :mimi, :olga])
}

test "a plate is measured by the judge's taste, and not its owner's" {
  carving = house_evening.honest_carving
  expect usual_order.map(plate => house_evening.plate_size(carving, :pip, plate))
    == [5, 1, 1, 1, 1, 0, 1]
  expect house_evening.plate_size(Carving(), :olga, :olga) == 0
}
