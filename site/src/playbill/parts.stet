// What the playbill's sheets are made of.
import ../art/faces { Portrait }
import ../booth { mood_of }
import ../game
import ../rules/cast { Child }

// A sheet takes the focus as it appears, since the button that led to it has gone.
pub view Sheet(title: Str, children: view()) {
  <section>
    <h2 tabindex="-1" autofocus>{title}</h2>
    children()
  </section>
}

pub view Step(title: Str, children: view()) {
  <div class="step" role="group" aria-label={title}>
    <h3>{title}</h3>
    children()
  </div>
}

pub view Speech(child: Child, children: view()) {
  <div class="speech">
    <Portrait child={child} mood={mood_of(game.show, child)}/>
    <p><b>"{child.called}: "</b>children()</p>
  </div>
}

// These stay in view at the foot of the sheet.
pub view Actions(children: view()) {
  <div class="actions">children()</div>
}

// A line above the actions that says how things stand, and is read out as it changes.
pub view Bulletin(is_calm: Bool, is_stormy: Bool = false, children: view(), ...p) {
  <p class="bulletin" class.calm={is_calm} class.stormy={is_stormy} role="status" ...>children()</p>
}

// This keeps a step in view along with the actions, while whatever is above them scrolls.
pub view Foot(children: view(), ...div) {<div class="foot" ...>children()</div>}

pub view EncoreButton() {
  <button on.click={game.encore()}>"Cut this cake again"</button>
}
