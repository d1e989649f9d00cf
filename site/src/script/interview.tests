test "each answer names what its taste measures" {
  key_words = [
    "heaviest", "most cherries", "most candles", "most things", "elephant", "lion", "seal",
    "widest", "most roses", "most stars", "different kinds", "longest", "nothing on them",
  ]

  for i, taste in Taste.all {
    said = reply(taste.child, :taste(taste))
    expect key_words.filter(words => said.contains(words)) == [key_words[i]]
  }
}

test "no two tastes share a greeting" {
  expect Set.of(Taste.all.map(greeting)).size == Taste.all.size
}

table hint_at(taste: Taste) -> Str {
  :weight   => "lift"
  :cherries => "round red ones"
  :candles  => "on fire"
  :crowd    => "pile it on"
  :elephant => "long nose"
  :lion     => "big hair"
  :seal     => "a ball"
  :width    => "swing"
  :roses    => "Fragrant"
  :stars    => "twinkles"
  :variety  => "never pulls the same thing"
  :length   => "long and thin"
  :bareness => "trod on"
}

test "each greeting hints at its own taste, and at no other" {
  for taste in Taste.all {
    expect Taste.all.filter(other => greeting(taste).contains(hint_at(other))) == [taste]
  }
}

test "gossip names the tattler and nobody else, and a tattler owns up" {
  for child in Child.all {
    for tattler in Child.all {
      said = reply(child, :tattler(tattler))
      named = Child.all.filter(other => said.contains(other.called))
      if tattler == child {
        expect said.starts_with("Me.") and named.is_empty()
      } else {
        expect named == [tattler]
      }
    }
  }
}
