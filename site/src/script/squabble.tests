import random
import ../rules/bakery { bake }
import ../rules/house { house_evening }
import ../rules/patter { Patter }

// The squabble after the last of these slices.
fn transcript(servings: [(Child, Int, Patter)]) -> List<Text> {
  var show = Show(house_evening), said = List<Line>()
  for (child, cut, patter) in servings {
    before = show
    expect show.serve(child, cut, patter)
    said = squabble(before, show)
  }

  said.map(line => "{line.speaker?.called else "You"}: {line.words}")
}

test "nothing is said until a slice is served" {
  expect squabble(Show(house_evening), Show(house_evening)).is_empty()
}

test "a jealous child quotes the true figures, and doesn't claim to have won" {
  said = transcript([(:pip, 5, :praise), (:olga, 7, :praise)])
  expect said.size == 3 and said[2].starts_with("Pip: ")
  expect said[1].starts_with("Olga: Pip got 200 grams, and I got 109!")
}

test "a waiting child complains once, when the cake can no longer satisfy them" {
  said = transcript([(:olga, 9, :praise)])
  expect said[2].starts_with("Pip: Olga got 6 cherries, and the most I can still get is 4!")
  expect said[3].starts_with("Lofty: Olga got 25 centimeters, and the most I can still get is 23!")
  expect not transcript([(:olga, 9, :praise), (:presto, 19, :praise)])
    .any(line => line.contains("Olga got"))
}

test "a waiting child quotes the best slice that can be cut, and not the whole stand" {
  said = transcript([(:pip, 5, :praise), (:lofty, 9, :praise), (:presto, 21, :praise)])
  expect said.any(
    line => line.starts_with("Olga: Presto got 520 grams, and the most I can still get is 301!")
  )
  expect said.any(
    line => line.starts_with(
      "Tuppence: Presto got the elephant, and Mimi was LOOKING at it, and the most I can still get is none!"
    )
  )
}

test "a tattler repeats the very fib that was told" {
  expect transcript([(:olga, 2, :fib)])[0]
    == "You: This slice, Olga, has a cannonball baked inside it."
  said = transcript([(:olga, 2, :fib), (:lofty, 9, :praise)])
  expect said[1].starts_with(
    "Lofty: Guess what, everybody! Olga’s slice has a cannonball baked inside it!"
  )
  expect said[2].starts_with("Olga: I have squeezed it.")
}

test "whoever had the last secret notices the next" {
  said = transcript([(:pip, 5, :secret), (:lofty, 9, :secret)])
  expect said[1].starts_with("Pip: Are you whispering?")
}

test "whoever had the last fib says so when it wears thin" {
  servings: List<(Child, Int, Patter)> = [
    (:pip, 5, :fib), (:mimi, 9, :secret), (:olga, 15, :fib), (:presto, 19, :fib),
    (:cinder, 27, :fib),
  ]
  said = List.filled_by(
    5,
    i => transcript(servings[..i + 1]).filter(line => line.contains("That story")),
  )
  expect said == [
    [],
    [],
    ["Pip: TWO miracles in one cake? That story about my slice is wearing thin."],
    ["Olga: Another one? That story about my slice has worn right through. It’s just cake."],
    [],
  ]
}

test "a fib that has come out can't wear thin" {
  said = transcript([(:pip, 5, :fib), (:lofty, 9, :praise), (:olga, 15, :fib)])
  expect not said.any(line => line.contains("That story"))
}

test "on any night, a child boasts or complains as the ropes say, with true figures" (
  number: u8,
  seed: Int,
) {
  set_time_limit(120s)
  var show = Show(bake(number)), rng = random.new(seed)
  for child in rng.sample(Child.all, 7) {
    before = show
    cut = show.carving.within_swing(show.carving.edge + rng.below(10))
    expect show.serve(child, cut, Patter.all[rng.below(3)])
    said = squabble(before, show)
    taut_ropes = ropes(show).filter(rope => rope.is_taut()).map(rope => rope.ends())
    var has_complained = false
    for line in said {
      plate =
        Child.all.first_where(other => line.words.starts_with("{other.called} got ")) else continue
      speaker = line.speaker else panic("the player complained")
      expect taut_ropes.has((speaker, plate))
      expect speaker == :tuppence
        or line.words.starts_with(
          "{plate.called} got {show.plate_size(speaker, plate).with_commas()} "
        )
      if not show.carving.has_served(speaker) {
        expect line.words.contains("the most I can still get is {or_none(show.hope_of(speaker))}!")
      }

      if speaker == child { has_complained = true }
    }

    has_boasted =
      said.any(line => [true, false].any(other => line.words == lines.triumph(child, other)))
    expect has_complained == taut_ropes.any(((from, _)) => from == child)
    expect has_boasted == not has_complained
  }
}
