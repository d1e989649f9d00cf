import random
import ../rules/bakery { bake }

// Holds what's said of a patter to what serving it does.
fn check_promise(show: Show, child: Child, patter: Patter) {
  said = effect(show, child, patter)
  after = show.after_serving(child, show.carving.even_cut(), patter)
  is_warned =
    ["is about to repeat", "repeats"].any(words => said.contains("{child.called} {words}"))
  if after.exposure != show.exposure { expect is_warned }
  if not show.has_fibbed() { expect not is_warned }
  if said.contains("is about to repeat") { expect after.exposure is not none }
  if said.contains("No tattler is left") {
    expect after.exposure is none
    expect not after.carving.waiting.any(later => show.evening.tattlers.has(later))
  }
}

test "on any night, no fib comes out unwarned, and one that's called safe is" (
  number: u8,
  seed: Int,
) {
  set_time_limit(120s)
  var show = Show(bake(number)), rng = random.new(seed)
  for next in rng.sample(Child.all, 7) {
    if rng.below(4) == 0 { expect show.ask(next, :tattler) }
    for child in show.carving.waiting {
      for patter in Patter.all { check_promise(show, child, patter) }
    }

    expect show.serve(next, show.carving.even_cut(), Patter.all[rng.below(3)])
  }
}
