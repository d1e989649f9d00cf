// The first part of a scene, in which the child takes a question.
import ../game
import ../presses
import ../rules/cast { Child }
import ../rules/notebook { Question }
import ../script/interview { greeting, reply, use_of, wording_of }
import ../script/wording { motto_of }
import ./guessing { TastePicker }
import ./parts { Speech, Step }

pub view Asking(child: Child) {
  live answer = game.show.notebook.latest_answer(child)
  live words =
    @answer.map(given => reply(child, given)) else greeting(game.show.evening.taste_of(child))

  <div id="reply" tabindex="-1"><Speech child={child}>{@words}</Speech></div>
  <div class="asking">
    <TastePicker child={child}>
      {motto_of(game.known_about(child)) else "Fill in a taste"}
    </TastePicker>
    if @answer is none {
      <Step title="Ask one question">
        <div class="questions">
          for question in Question.all {
            <button
              class="question"
              aria-label={wording_of(question)}
              on.click={
                game.ask(question)
                presses.shield(event)
                Window.focus("reply")
              }
            >
              {wording_of(question)}
              <small>{use_of(question)}</small>
            </button>
          }
        </div>
      </Step>
    } else if @answer is some(:spot(sliver)) and sliver < game.show.carving.edge {
      <p class="aside">"The flag has landed in a slice that you’ve already served."</p>
    } else if @answer is some(:tattler(tattler)) {
      <p class="aside">
        "{tattler.called} is one of tonight’s two tattlers. Fibs are safe once both have cake."
      </p>
    }
  </div>
}
