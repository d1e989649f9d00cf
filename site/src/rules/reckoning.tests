import random
import ./bakery { bake }
import ./carving { Carving }
import ./envy { is_truly_bigger }
import ./house { honest_cuts, house_evening, usual_order }
import ./patter { Patter }
import ./show { Show }

fn knowing(children: [Child]) -> Notebook {
  var notebook = Notebook()
  for child in children { notebook.ask(house_evening, child, :taste) }
  notebook
}

test "a plan is fair only when all seven are known and content, and a tie is a win" {
  cake = house_evening.cake
  var plan = Plan.checked(usual_order, honest_cuts) else panic("it isn't a plan")
  nearly = tally(plan, cake, knowing(Child.all[..6]), [])
  expect nearly.content.size == 6 and nearly.unknown == [:lofty] and not nearly.is_fair()

  plan.move_mark(0, 5, 29)
  expect tally(plan, cake, knowing(Child.all), []).is_fair()
  plan.move_mark(0, 5, 30)
  expect not tally(plan, cake, knowing(Child.all), []).is_fair()
  expect reckon(plan, cake, knowing([:mimi]), [], 6) == Reckoning {
    taste: :width,
    own: 5,
    rivals: [Rival { owner: :olga, size: 6 }, Rival { owner: :cinder, size: 7 }],
  }
}

test "on any cake, a plan's figures are what serving it gives" (number: u8, seed: Int) {
  set_time_limit(120s)
  var show = Show(bake(number)), rng = random.new(seed), plan = Plan.even(Carving())
  known = rng.sample(Child.all, rng.below(8))
  for child in known { expect show.ask(child, :taste) }
  for _ in 0..10 {
    plan.swap(0, rng.below(7), rng.below(7))
    plan.move_mark(0, rng.below(7), rng.below(36))
  }

  reckonings = List.filled_by(7, place => reckon(plan, show.evening.cake, show.notebook, [], place))
  for slice in plan.slices() {
    expect show.serve(slice.owner, slice.to, Patter.all[rng.below(3)])
  }

  for place, child in plan.order {
    expect (reckonings[place] is not none) == known.has(child)
    reckoning = reckonings[place] else continue
    bigger = plan.order.filter(owner => is_truly_bigger(show, child, owner))
    expect reckoning.own == show.plate_size(child, child)
    expect reckoning.rivals
      == bigger.map(owner => Rival { owner, size: show.plate_size(child, owner) })
  }
}

test "a wrong guess is measured as it was written, and a note outranks it" {
  (cake, plan) = (house_evening.cake, Plan.even(Carving()))
  guesses = [Guess { child: :olga, taste: :cherries }]
  expect reckon(plan, cake, Notebook(), guesses, 0)
    == Reckoning { taste: :cherries, own: 5, rivals: [], is_guess: true }
  expect reckon(plan, cake, knowing([:olga]), guesses, 0) == Reckoning {
    taste: :weight,
    own: 200,
    rivals: [Rival { owner: :pip, size: 280 }, Rival { owner: :cinder, size: 244 }],
  }

  expect not tally(plan, cake, knowing([:olga]), guesses).has_guesses
}

test "guesses that leave everyone content don't make a plan fair" {
  guesses = Child.all.map(child => Guess { child, taste: :width })
  tallied = tally(Plan.even(Carving()), house_evening.cake, Notebook(), guesses)
  expect tallied.seems_fair() and not tallied.is_fair()
}
