// Between scenes, the player picks who steps up next.
import ../address
import ../art/faces { Portrait }
import ../booth { mood_of }
import ../game
import ../presses
import ../rules/cast { child_count }
import ../script/wording { motto_of }
import ./chalking { ChalkButton }
import ./dialogue { Dialogue }
import ./parts { Actions, EncoreButton, Foot, Sheet, Step }

pub view Interval() {
  live served = game.show.carving.slices.size

  // Starting again brings a new sheet, which takes the focus from the button that has gone.
  <Sheet key={@served} title={title(@served)}>
    if game.is_unsaved {
      <p class="aside">"This browser won’t keep your evening, so a reload would set you back."</p>
    }
    if @served == 0 { <Welcome/> } else { <Dialogue/> }
    if 0 < @served < child_count {
      <p class="aside">
        "A slack rope is a waiting child who still hopes to match that plate. A tight one is trouble."
      </p>
    }
    <Foot>
      if not game.show.is_over() { <Step title="Who steps up?"><Queue/></Step> }
      <Actions>
        <p class="aside footnote">
          "This is cake no. {address.cake_number}. "
          <a href="?cake={address.next_cake_number}">"Send for another"</a>
        </p>
        // The paragraph keeps the button from stretching to where "Cut and serve" just was.
        if @served > 0 { <p><EncoreButton/></p> }
        if game.show.is_over() {
          <button class="primary" on.click={game.take_bow()}>"Take your bow"</button>
        } else {
          <ChalkButton/>
        }
      </Actions>
    </Foot>
  </Sheet>
}

fn title(served: Int) -> Text {
  if served == 0 { return "Roll up! Roll up!" }
  if served == child_count {
    "Not a crumb left"
  } else {
    "{served} served, {child_count - served} to go"
  }
}

view Queue() {
  <div class="queue">
    for child in game.show.carving.waiting {
      is_next = game.next_in_plan?.owner == child
      known = game.known_about(child)
      <button
        class="caller"
        class.next={is_next}
        on.click={
          game.call_up(child)
          presses.shield(event)
        }
      >
        <Portrait child={child} mood={mood_of(game.show, child)}/>
        {child.called}
        <small class.guessed={known.is_guess()}>{motto_of(known) else "wants… ?"}</small>
        if is_next { <b>"Next in the plan"</b> }
      </button>
    }
  </div>
}

view Welcome() {
  <p class="pitch">
    "Seven children have each been promised the "
    <strong>"biggest slice"</strong>
    ". There is one cake."
  </p>
  <p>
    "Luckily for you, no two of them agree on what "
    <em>"biggest"</em>
    " means. Find out, and they can all win."
  </p>
  <ul>
    <li>
      "Slices come off clockwise from the notch. Call up whoever would love the next stretch."
    </li>
    <li>"Each child answers one question. You may ask, and send them back to wait."</li>
    <li>"Envy is a tightrope to someone else’s plate. Finish with none."</li>
  </ul>
}
