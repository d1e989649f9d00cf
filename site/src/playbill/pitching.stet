// The choice of patter, with what it would do.
import ../game
import ../rules/cast { Child }
import ../rules/patter { Patter }
import ../rules/show { Show }
import ../script/lines { pitch }
import ../script/wording { names }

table label_of(patter: Patter) -> Str {
  :praise => "Praise it"
  :secret => "Tell a secret"
  :fib    => "Risk a fib"
}

pub view Pitching(child: Child) {
  <div class="choices">
    for patter in Patter.all {
      <label>
        <input
          type="radio"
          name="patter"
          checked={game.patter == patter}
          on.change={game.pick_patter(patter)}
        />
        {label_of(patter)}
      </label>
    }
  </div>
  <p class="pitch">"“{pitch(child, game.patter)}”"</p>
  <p class="aside effect">{effect(game.show, child, game.patter)}</p>
}

fn effect(show: Show, child: Child, patter: Patter) -> Text {
  if show.exposure is not none { return "You’ve been caught fibbing. Nobody believes a word." }
  if show.has_fibbed() and show.notebook.knows_tattler(child) {
    return "{child.called} is about to repeat your fib, and then no patter will work."
  }

  var said: Text = match patter {
    :praise => "The slice will seem a quarter bigger."
    :secret => effect_of_secret(show.times_told(:secret))
    :fib => effect_of_fib(show.times_told(:fib))
  }

  risk = later_risk(show, child)
  if patter == :fib and risk is some(words) { said.add(" {words}") }
  if show.could_be_ambush(child) {
    said.add(" If {child.called} repeats your earlier fib, no patter will work.")
  } else if patter == :fib and risk is none {
    said.add(" No tattler is left to repeat it.")
  }

  said
}

table effect_of_secret(already_told: Int) -> Str {
  0    => "The slice will seem twice as big, while it’s the only one with a secret."
  1    => "With two secrets about, each slice will seem only half as big again."
  else => "Three secrets are an announcement. None of them will work."
}

table effect_of_fib(already_told: Int) -> Str {
  0    => "The slice will seem unbeatable."
  1    => "With two fibs about, each of those slices will seem only twice as big."
  else => "With three fibs or more, none of them will add anything."
}

// The danger to a fib from those who would still be waiting.
fn later_risk(show: Show, child: Child) -> Text? {
  later = show.carving.waiting.filter(other => other != child)
  threats = later.filter(other => show.notebook.knows_tattler(other))
  if not threats.is_empty() {
    return "But {names(threats)} will repeat it, and spoil all your patter."
  }

  if show.notebook.knows_both_tattlers() or later.is_empty() { return none }
  "But if a tattler is served later, all your patter is spoiled."
}
