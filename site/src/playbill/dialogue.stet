// The latest squabble, whose lines arrive one after another.
import ../game
import ./parts { Speech }

pub view Dialogue() {
  <ol class="dialogue" aria-label="The squabble">
    for i, line in game.latest_squabble key i {
      <li style.animation-delay="{i * 350}ms">
        if line.speaker is some(child) {
          <Speech child={child}>{line.words}</Speech>
        } else {
          <p class="yours"><b>"You: "</b>{line.words}</p>
        }
      </li>
    }
  </ol>
}
