const piece: List<Sliver> = [
  Sliver { reach: 20, toppings: [:cherry, :cherry] },
  Sliver { reach: 25 },
  Sliver { reach: 15, toppings: [:lion] },
  Sliver { reach: 14, toppings: [:candle, :cherry] },
  Sliver { reach: 14, toppings: [:star, :star] },
]

test "every taste sees its own size in the same piece" {
  expect Taste.all.map(taste => taste.amount(taste.measure(piece))) == [
    "162 grams", "3 cherries", "1 candle", "7 toppings", "0 elephants", "1 lion", "0 seals",
    "5 slivers", "0 roses", "2 stars", "4 kinds of topping", "25 centimeters", "1 bare sliver",
  ]
}

test "a taste for one topping counts that topping, and no other" {
  (taste, wanted) = each(
    (Taste.cherries, Topping.cherry),
    (:candles, :candle),
    (:elephant, :elephant),
    (:lion, :lion),
    (:seal, :seal),
    (:roses, :rose),
    (:stars, :star),
  )
  for topping in Topping.all {
    slivers = [
      Sliver { reach: 20, toppings: [topping, topping] },
      Sliver { reach: 20, toppings: [topping] },
    ]
    expect taste.measure(slivers) == if topping == wanted { 3 } else { 0 }
  }
}

test "every topping adds to a crowd, is a kind of its own, and spoils bare icing" {
  toppings = Topping.all.map(topping => Sliver { reach: 20, toppings: [topping, topping] })
  expect [Taste.crowd, :variety, :bareness].map(taste => taste.measure(toppings)) == [14, 7, 0]
}

test "an empty plate has no size" (taste: Taste) { expect taste.measure([]) == 0 }

test "more cake is never smaller" (taste: Taste, slivers: List<Sliver>) {
  for cut in 0..=slivers.size {
    expect taste.measure(slivers[..cut]) <= taste.measure(slivers)
    expect taste.measure(slivers[cut..]) <= taste.measure(slivers)
  }
}

test "each taste's motto says what it measures" {
  expect Taste.all.map(taste => "{taste.name}: {taste.motto}") == [
    "weight: the heaviest",
    "cherries: most cherries",
    "candles: most candles",
    "crowd: most toppings",
    "elephant: the elephant",
    "lion: the lion",
    "seal: the seal",
    "width: the widest",
    "roses: most roses",
    "stars: most stars",
    "variety: most kinds",
    "length: the longest",
    "bareness: most bare icing",
  ]
}
