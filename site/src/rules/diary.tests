import random { Rng }
import ./bakery { bake }
import ./house { house_evening }

const two_slices = `{"serve":["pip",5,"fib"]},{"serve":["lofty",9,"praise"]}`

const other_five = `{"serve":["olga",15,"secret"]},{"serve":["presto",19,"praise"]},`
  + `{"serve":["tuppence",23,"praise"]},{"serve":["cinder",27,"praise"]},`
  + `{"serve":["mimi",35,"praise"]}`

fn resume_from(moves: [Str]) -> Diary { resume(house_evening, "\{\"moves\":[{moves.join(",")}]}") }

test "kept moves give back the slices, the notes, a fib that came out and the bow" {
  progress = resume_from([`{"ask":["mimi","taste"]}`, two_slices, other_five, `"bow"`]).progress
  show = progress.show
  expect progress.has_bowed and show.carving == house_evening.honest_carving
  expect show.notebook.taste_of(:mimi) == :width and show.notebook.has_asked(:mimi)
  expect show.exposure?.dupe == :pip and show.notebook.knows_tattler(:lofty)
  expect progress.before.carving.waiting == [:mimi]
}

test "one move that couldn't have been made starts the cake afresh" {
  asked = `{"ask":["mimi","taste"]}`
  for (allowed, refused) in [
    (two_slices, `{"serve":["olga",99,"praise"]}`),
    (two_slices, `{"serve":["olga",-9223372036854775808,"praise"]}`),
    (two_slices, `{"serve":["olga",9,"praise"]}`),
    (two_slices, `{"serve":["olga",32,"praise"]}`),
    (two_slices, `{"serve":["pip",15,"praise"]}`),
    (two_slices, `{"serve":["bozo",15,"praise"]}`),
    (two_slices, `{"ask":["pip","taste"]}`),
    (two_slices, `"bow"`),
    (two_slices, `"go_back"`),
    ("{two_slices},{other_five}", `"go_back"`),
    ("{two_slices},{other_five},\"bow\"".replace("fib", "praise"), `"go_back"`),
    (asked, `{"ask":["mimi","spot"]}`),
    (asked, `"encore"`),
  ] {
    expect resume_from([allowed]) != Diary(house_evening)
    expect resume_from([allowed, refused]) == Diary(house_evening)
  }

  expect resume_from([two_slices, other_five, `"bow"`, `"bow"`]) == Diary(house_evening)
}

test "nonsense starts the cake afresh" {
  text = each("", "pie", "null", "[]", `{}`, `{"moves":7}`, `{"moves":[{"serve":["pip",5`)
  expect resume(house_evening, text) == Diary(house_evening)
}

// Most of these are allowed, so that a night often reaches its bow.
fn random_move(show: Show, edit rng: Rng) -> Move {
  if show.is_over() and rng.below(2) == 0 {
    return if rng.below(2) == 0 { :bow } else { :go_back }
  }

  child = rng.choice(show.carving.waiting) else :olga
  match rng.below(20) {
    0 => :encore
    1..=3 => :bow
    4..=8 => :ask(child, Question.all[rng.below(3)])
    else => :serve(child, min(show.carving.edge + rng.below(10), 35), Patter.all[rng.below(3)])
  }
}

fn random_stroke(edit rng: Rng) -> Stroke {
  match rng.below(10) {
    0 => :rub_out
    1..=3 => :begin
    4..=6 => :swap(rng.between(-1, 8), rng.between(-1, 8))
    else => :move_mark(rng.between(-1, 8), rng.between(-1, 37))
  }
}

fn random_guess(edit rng: Rng) -> Taste? {
  if rng.below(3) == 0 { none } else { rng.choice(Taste.all) }
}

test "after any move, chalk or guess on any cake, coming back changes nothing" (
  number: u8,
  seed: Int,
) {
  set_time_limit(120s)
  evening = bake(number)
  var diary = Diary(evening), rng = random.new(seed)
  for _ in 0..40 {
    _ = diary.play(random_move(diary.progress.show, edit rng))
    diary.chalk(random_stroke(edit rng))
    diary.fill_in(Child.all[rng.below(7)], random_guess(edit rng))
    expect resume(evening, diary.to_text()) == diary
  }
}

test "chalking doesn't make an evening grow" (seed: Int) {
  var diary = resume_from([two_slices]), rng = random.new(seed)
  (unchalked, size) = (diary.to_text(), diary.to_text().size)
  for _ in 0..100 {
    diary.chalk(random_stroke(edit rng))
    expect diary.to_text().size <= size + 120
  }

  diary.chalk(:rub_out)
  expect diary.to_text() == unchalked
}

test "a plan takes two waiting children, and beginning again doesn't spoil one" {
  var diary = resume_from([two_slices])
  diary.chalk(:begin)
  diary.chalk(:move_mark(2, 10))
  diary.chalk(:begin)
  expect diary.plan?.marks == [5, 9, 10, 19, 24, 29, 35]
  for child in [Child.olga, :cinder, :tuppence, :mimi] {
    expect diary.play(:serve(child, diary.progress.show.carving.even_cut(), :praise))
  }

  diary.chalk(:rub_out)
  diary.chalk(:begin)
  expect diary.plan is none
}

test "a kept plan that couldn't have been chalked is rubbed out, and the slices stand" {
  var diary = resume_from([two_slices])
  diary.chalk(:begin)
  for (part, altered) in [
    ("14,", "99,"),
    ("14,", ""),
    ("5,9,14", "5,10,14"),
    (`"mimi"`, `"olga"`),
    (`"pip","lofty"`, `"lofty","pip"`),
  ] {
    expect resume(house_evening, diary.to_text().replace(part, altered))
      == resume_from([two_slices])
  }
}

test "guessing doesn't make an evening grow, and leaves no trace once it's cleared" (seed: Int) {
  var diary = resume_from([two_slices]), rng = random.new(seed)
  for _ in 0..100 {
    diary.fill_in(Child.all[rng.below(7)], random_guess(edit rng))
    expect diary.to_text().size <= two_slices.size + 300
  }

  for child in Child.all { diary.fill_in(child, none) }
  expect diary.to_text() == "\{\"moves\":[{two_slices}]}"
}

test "a wrong guess is no note, and the child's answer takes its place for good" {
  var diary = Diary(house_evening)
  diary.fill_in(:presto, :cherries)
  expect diary.progress == Diary(house_evening).progress
  expect knowledge_of(diary.progress.show.notebook, diary.guesses, :presto) == :guessed(:cherries)

  expect diary.play(:ask(:presto, :taste))
  expect diary.play(:serve(:pip, 5, :praise)) and diary.play(:encore)
  diary.fill_in(:presto, each(none, some(Taste.variety)))
  expect knowledge_of(diary.progress.show.notebook, diary.guesses, :presto) == :told(:stars)
}
