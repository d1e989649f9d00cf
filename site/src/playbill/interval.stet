// Between scenes, the player picks who steps up next.
import ../art/faces { Portrait }
import ../booth { mood_of }
import ../game
import ./dialogue { Dialogue }
import ./parts { Sheet, Step }

pub view Interval() {
  live carving = game.show.carving
  live title = if @carving.slices.is_empty() {
    "Roll up! Roll up!"
  } else {
    "{@carving.slices.size} served, {@carving.waiting.size} to go"
  }

  <Sheet title={@title}>
    if @carving.slices.is_empty() { <Welcome/> } else { <Dialogue/> }
    <Step title="Who steps up?">
      <div class="queue">
        for child in @carving.waiting {
          <button on.click={game.call_up(child)}>
            <Portrait child={child} mood={mood_of(game.show, child)}/>
            {child.called}
            <small>{game.show.notebook.taste_of(child)?.motto else "wants… ?"}</small>
          </button>
        }
      </div>
    </Step>
  </Sheet>
}

view Welcome() {
  <p class="pitch">
    "Seven children have each been promised the "
    <strong>"biggest slice"</strong>
    ". There is one cake."
  </p>
  <p>
    "Luckily for you, no two of them agree on what "
    <em>"biggest"</em>
    " means. Find out, and they can all win."
  </p>
  <ul>
    <li>
      "Slices come off clockwise from the notch. Call up whoever would love the next stretch."
    </li>
    <li>"Each child answers one question. You may ask, and send them back to wait."</li>
    <li>"Envy is a tightrope to someone else’s plate. Finish with none."</li>
  </ul>
}
