test "each answer names what its taste measures" {
  key_words = [
    "heaviest", "most cherries", "most candles", "most things", "elephant", "lion", "seal",
    "widest", "most roses", "most stars", "different kinds", "longest", "nothing on them",
  ]

  for i, taste in Taste.all {
    said = reply(taste.child, :taste(taste))
    expect key_words.filter(words => said.contains(words)) == [key_words[i]]
  }
}

test "no two tastes share a greeting" {
  expect Set.of(Taste.all.map(greeting)).size == Taste.all.size
}
