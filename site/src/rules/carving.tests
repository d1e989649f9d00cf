test "each slice begins where the last one ended" {
  var carving = Carving()
  expect carving.serve(:pip, 4) and carving.serve(:olga, 11)
  expect carving.slice_of(:olga) == Slice { owner: :olga, from: 4, to: 11 }
  expect carving.slice_of(:mimi) is none
}

test "nobody gets seconds, an empty plate or the cake that the others need" {
  var carving = Carving()
  expect not carving.serve(:pip, 0) and not carving.serve(:pip, 30)
  expect carving.serve(:pip, 29)
  expect not carving.serve(:pip, 30)
  expect (carving.nearest_cut(), carving.farthest_cut()) == (30, 30)
}

test "the last child has to be given all that's left" {
  var carving = Carving()
  for i, child in Child.all[..6] { expect carving.serve(child, i + 1) }
  expect not carving.serve(:lofty, 34)
  expect carving.serve(:lofty, 35) and carving.is_finished()
}

test "however the carving begins, everyone can still be served" (tries: List<(Child, Cut)>) {
  var carving = Carving()
  for (child, cut) in tries { _ = carving.serve(child, cut) }
  for child in Child.all {
    if not carving.has_served(child) { expect carving.serve(child, carving.nearest_cut()) }
  }

  expect carving.is_finished()
  for sliver in 0..35 {
    expect carving.slices.count(slice => slice.holds(sliver)) == 1
  }
}
