// The plan, with its figures and the controls that change it.
import ../art/faces { Mood, Portrait }
import ../game
import ../rules/cake { sliver_count }
import ../rules/carving { Slice }
import ../rules/cast { child_count }
import ../rules/plan { Plan }
import ../rules/reckoning { Reckoning, Tally, reckon, tally }
import ../script/wording { in_a_list }
import ./guessing { TastePicker }
import ./parts { Actions, Bulletin, Sheet }

pub view ChalkButton() {
  if game.plan is not none or game.show.carving.waiting.size >= 2 {
    <button on.click={game.chalk(:begin)}>
      if game.plan is none { "Chalk a plan" } else { "See the plan" }
    </button>
  }
}

pub view Chalking(plan: Plan) {
  // The place of the first child in a swap, while the second is being chosen.
  var picked: Int? = none
  live reckonings = List.filled_by(
    child_count,
    place => reckon(plan, game.show.evening.cake, game.show.notebook, game.guesses, place),
  )
  live tallied = tally(plan, game.show.evening.cake, game.show.notebook, game.guesses)

  fn pick(place: Int) {
    if @picked.take() is some(first) { game.chalk(:swap(first, place)) } else { @picked = place }
  }

  <Sheet title="Your plan">
    <p class="aside hint">
      if @picked is some(place) {
        "Who swaps with {plan.order[place].called}?"
      } else {
        "Pick two names to swap. Nudge or drag a mark."
      }
    </p>
    // Columns go by their place, so that the focus stays put in a swap.
    <ol aria-label="The plan, clockwise from the notch" on.keydown.escape={@picked = none}>
      for place, reckoning in @reckonings key place {
        <Column
          slice={plan.slice_at(place)}
          place={place}
          mood={mood_about(reckoning)}
          is_picked={@picked == place}
          on.pick={pick(place)}
        />
      }
    </ol>
    // These grow and shrink as a mark moves, so they come after the buttons that move it.
    <ul aria-label="The plan’s figures">
      for place, reckoning in @reckonings key place {
        <li class={mood_about(reckoning).name}>
          <b>{plan.order[place].called}</b>
          <span>
            <span class="reckoning">{figures(reckoning)}</span>
            if reckoning?.is_guess == true { <small class="wide-only">" (your guess)"</small> }
          </span>
        </li>
      }
    </ul>
    <Actions>
      <Bulletin class="tally" class.fair={@tallied.is_fair()} is_calm={@tallied.is_fair()}>
        {summary(@tallied)}
      </Bulletin>
      <button on.click={game.chalk(:rub_out)}>"Rub it out"</button>
      <button class="primary" on.click={game.put_down_chalk()}>"Back to the queue"</button>
    </Actions>
  </Sheet>
}

view Column(slice: Slice, place: Int, mood: Mood, is_picked: Bool, on.pick) {
  live child = slice.owner
  live mark = Int(slice.to)
  live is_served = game.show.carving.has_served(@child)

  <li>
    if @is_served or game.show.carving.waiting.size < 2 {
      <span class="who"><Portrait child={@child} mood={mood}/>{@child.called}</span>
    } else {
      <button
        class="who"
        aria-label="Swap {@child.called}"
        aria-pressed={is_picked}
        on.click={on.pick()}
      >
        <Portrait child={@child} mood={mood}/>
        {@child.called}
      </button>
    }
    <div class="mark">
      if @is_served or @mark == sliver_count {
        <small>
          if @is_served { "served" } else { "notch" }
        </small>
        <b>"{@mark}"</b>
      } else {
        <button
          aria-label="Move {@child.called}’s mark on"
          on.click={game.chalk(:move_mark(place, @mark + 1))}
        >
          "+"
        </button>
        <b aria-live="polite">"{@mark}"</b>
        <button
          aria-label="Move {@child.called}’s mark back"
          on.click={game.chalk(:move_mark(place, @mark - 1))}
        >
          "−"
        </button>
      }
    </div>
    <TastePicker child={@child}>
      if game.known_about(@child).is_guess() { "Guess" } else { "Taste" }
    </TastePicker>
  </li>
}

fn mood_about(reckoning: Reckoning?) -> Mood {
  figured = reckoning else return :hopeful
  if figured.is_content() { :smug } else { :jealous }
}

fn figures(reckoning: Reckoning?) -> Text {
  figured = reckoning else return "Taste unknown."
  own = figured.taste.amount(figured.own)
  if figured.is_content() { return "Content with {own}." }
  rivals = figured.rivals.map(rival => "{rival.owner.called}’s {rival.size.with_commas()}")
  "{own}, against {in_a_list(rivals)}."
}

fn summary(tallied: Tally) -> Text {
  if tallied.is_fair() { return "This plan is fair. All seven are content." }
  if tallied.seems_fair() { return "All seven are content, if you’ve guessed right." }
  groups = [
    (tallied.content, "content"),
    (tallied.jealous, "jealous"),
    (tallied.unknown, "unknown"),
  ]
  counts = groups
    .filter(((children, _)) => not children.is_empty())
    .map(((children, word)) => "{children.size} {word}")
  source = if tallied.has_guesses { "With your guesses" } else { "By your notes" }
  "{source}, {in_a_list(counts)}."
}
