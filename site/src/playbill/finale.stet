// The morning after.
import router
import ../address
import ../art/faces { Portrait }
import ../booth { mood_of }
import ../game
import ../rules/billing { Billing }
import ../rules/cast { Child }
import ../rules/envy { is_talked_round, ropes_from }
import ../rules/patter { Patter }
import ../rules/show { Show }
import ../script/notices { account_of, review }
import ../script/wording { names }
import ../stage_name
import ./figures { Figures }
import ./parts { Actions, EncoreButton, Sheet, Step }

pub view Finale(billing: Billing) {
  var is_checking = false

  <Sheet title={if billing.is_marvel { "A marvel!" } else { "A riot!" }}>
    <p class="review">"“{review(game.show, billing)}” " <cite>"The Morning Trumpet"</cite></p>
    if game.slip is some(slip) {
      <Step title="The slip">
        <p class="slip">{account_of(slip)}</p>
        <button class="go-back" on.click={game.go_back()}>"Go back to that slice"</button>
      </Step>
    }
    <label>
      "Your name on the poster"
      <input
        maxlength={stage_name.longest}
        placeholder={stage_name.placeholder}
        value={stage_name.typed}
        on.input={stage_name.set(value)}
      />
    </label>
    <Step title={if game.is_answer_shown { "How it could have gone" } else { "The verdicts" }}>
      <Verdicts show={game.pictured}/>
      if game.is_answer_shown {
        <p class="aside">"The stand shows each child’s slivers, clockwise from the notch."</p>
      }
    </Step>
    <div class="evidence">
      <button on.click={game.toggle_answer()}>
        if game.is_answer_shown { "See your own division" } else { "See the honest division" }
      </button>
      <button on.click={@is_checking = true}>"Check the figures"</button>
    </div>
    <Actions>
      <EncoreButton/>
      <button class="primary" on.click={router.push("?cake={address.next_cake_number}")}>
        "Next cake"
      </button>
    </Actions>
  </Sheet>
  if @is_checking {
    <Figures show={game.pictured} on.close={@is_checking = false}/>
  }
}

view Verdicts(show: Show) {
  <ul class="verdicts">
    for child in Child.all {
      <li>
        <Portrait child={child} mood={mood_of(show, child)}/>
        <span><b>{child.called}</b>" {verdict(show, child)}"</span>
      </li>
    }
  </ul>
}

fn verdict(show: Show, child: Child) -> Text {
  own = show.evening.taste_of(child).amount(show.plate_size(child, child))
  coveted = ropes_from(show, child).map(rope => rope.plate)
  if not coveted.is_empty() { return "has {own}, and envies {names(coveted)}." }
  if show.patter_of(child) is some(patter) and is_talked_round(show, child) {
    return "is won over by {name_of(patter)}, with {own}."
  }

  "wins, with {own}."
}

table name_of(patter: Patter) -> Str {
  :praise => "praise"
  :secret => "a secret"
  :fib    => "a fib"
}
