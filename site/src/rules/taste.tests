const piece: List<Sliver> = [
  Sliver { reach: 20, toppings: [:cherry, :cherry] },
  Sliver { reach: 25 },
  Sliver { reach: 15, toppings: [:lion] },
  Sliver { reach: 14, toppings: [:candle, :cherry] },
  Sliver { reach: 14, toppings: [:star, :star] },
]

test "every taste sees its own size in the same piece" {
  expect Taste.all.map(taste => taste.amount(taste.measure(piece))) == [
    "162 grams", "3 cherries", "1 candle", "7 toppings", "0 elephants", "1 lion", "0 seals",
    "5 slivers", "0 roses", "2 stars", "4 kinds of topping", "25 centimeters", "1 bare sliver",
  ]
}

test "an empty plate has no size" (taste: Taste) { expect taste.measure([]) == 0 }

test "more cake is never smaller" (taste: Taste, slivers: List<Sliver>) {
  for cut in 0..=slivers.size {
    expect taste.measure(slivers[..cut]) <= taste.measure(slivers)
    expect taste.measure(slivers[cut..]) <= taste.measure(slivers)
  }
}
