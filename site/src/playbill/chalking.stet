// The plan, with its figures and the controls that change it.
import ../art/faces { Mood, Portrait }
import ../game
import ../rules/cake { sliver_count }
import ../rules/cast { Child }
import ../rules/plan { Plan }
import ../rules/reckoning { Reckoning, Tally, reckon, tally }
import ../script/wording { in_a_list }
import ./parts { Actions, Sheet }

pub view ChalkButton() {
  if game.plan is not none or game.show.carving.waiting.size >= 2 {
    <button on.click={game.chalk(:begin)}>
      if game.plan is none { "Chalk a plan" } else { "See the plan" }
    </button>
  }
}

pub view Chalking(plan: Plan) {
  // The place of the first child in a swap, while the second is being chosen.
  var picked: Int? = none
  live told = tally(plan, game.show.evening.cake, game.show.notebook)

  fn pick(place: Int) {
    if @picked.take() is some(first) { game.chalk(:swap(first, place)) } else { @picked = place }
  }

  <Sheet title="Your plan">
    <p class="aside hint">
      if @picked is some(place) {
        "Who swaps with {plan.order[place].called}?"
      } else {
        "Pick two names to swap them. Nudge or drag a mark."
      }
    </p>
    // Rows go by their place, so that the focus stays put in a swap.
    <ol aria-label="The plan, clockwise from the notch" on.keydown.escape={@picked = none}>
      for place in 0..plan.order.size {
        <Row plan={plan} place={place} is_picked={@picked == place} on.pick={pick(place)}/>
      }
    </ol>
    <Actions>
      <p class="tally" class.fair={@told.is_fair()} role="status">{summary(@told)}</p>
      <button on.click={game.chalk(:rub_out)}>"Rub it out"</button>
      <button class="primary" on.click={game.put_down_chalk()}>"Back to the queue"</button>
    </Actions>
  </Sheet>
}

view Row(plan: Plan, place: Int, is_picked: Bool, on.pick) {
  live child = plan.order[place]
  live is_served = game.show.carving.has_served(@child)
  live reckoning = reckon(plan, game.show.evening.cake, game.show.notebook, place)
  live mood = mood_about(@reckoning)

  <li class="child-{@child.name} {@mood.name}">
    if @is_served or game.show.carving.waiting.size < 2 {
      <span class="who"><Portrait child={@child} mood={@mood}/>{@child.called}</span>
    } else {
      <button
        class="who"
        aria-label="Swap {@child.called}"
        aria-pressed={is_picked}
        on.click={on.pick()}
      >
        <Portrait child={@child} mood={@mood}/>
        {@child.called}
      </button>
    }
    <p class="reckoning">{figures(@reckoning)}</p>
    <Mark child={@child} place={place} mark={plan.marks[place]} is_served={@is_served}/>
  </li>
}

view Mark(child: Child, place: Int, mark: Int, is_served: Bool) {
  <div class="mark">
    if is_served or mark == sliver_count {
      <small>
        if is_served { "served" } else { "notch" }
      </small>
      <b>"{mark}"</b>
    } else {
      <button
        aria-label="Move {child.called}’s mark back"
        on.click={game.chalk(:move_mark(place, mark - 1))}
      >
        "−"
      </button>
      <b aria-live="polite">"{mark}"</b>
      <button
        aria-label="Move {child.called}’s mark on"
        on.click={game.chalk(:move_mark(place, mark + 1))}
      >
        "+"
      </button>
    }
  </div>
}

fn mood_about(reckoning: Reckoning?) -> Mood {
  known = reckoning else return :hopeful
  if known.is_content() { :smug } else { :jealous }
}

fn figures(reckoning: Reckoning?) -> Text {
  known = reckoning else return "Taste unknown."
  own = known.taste.amount(known.own)
  if known.is_content() { return "Content with {own}." }
  rivals = known.rivals.map(rival => "{rival.owner.called}’s {rival.size.with_commas()}")
  "{own}, against {in_a_list(rivals)}."
}

fn summary(told: Tally) -> Text {
  if told.is_fair() { return "This plan is fair. All seven are content." }
  groups = [(told.content, "content"), (told.jealous, "jealous"), (told.unknown, "unknown")]
  counts = groups
    .filter(((children, _)) => not children.is_empty())
    .map(((children, word)) => "{children.size} {word}")
  "Going by your notes: {in_a_list(counts)}."
}
