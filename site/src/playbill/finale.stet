// The morning after.
import ../art/faces { Portrait }
import ../booth { mood_of }
import ../game
import ../rules/billing { Billing }
import ../rules/cast { Child }
import ../rules/envy { ropes_from }
import ../rules/show { Show }
import ../script/notices { review }
import ../script/wording { names }
import ./parts { Sheet, Step }

pub view Finale(billing: Billing) {
  <Sheet title={if billing.is_marvel { "A marvel!" } else { "A riot!" }}>
    <p class="review">"“{review(game.show, billing)}” " <cite>"The Morning Trumpet"</cite></p>
    <label>
      "Your name on the poster"
      <input
        maxlength="20"
        placeholder={game.default_name}
        value={game.typed_name}
        on.input={game.set_name(value)}
      />
    </label>
    <Step title="The verdicts"><Verdicts show={game.show}/></Step>
  </Sheet>
}

view Verdicts(show: Show) {
  <ul class="verdicts">
    for child in Child.all {
      <li>
        <Portrait child={child} mood={mood_of(show, child)}/>
        <span><b>{child.called}</b>" {verdict(show, child)}"</span>
      </li>
    }
  </ul>
}

fn verdict(show: Show, child: Child) -> Text {
  own = show.evening.taste_of(child).amount(show.plate_size(child, child))
  coveted = ropes_from(show, child).map(rope => rope.plate)
  if coveted.is_empty() { "wins, with {own}." } else { "has {own}, and envies {names(coveted)}." }
}
