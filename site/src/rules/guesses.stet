// The tastes that the player has filled in. A guess may be wrong, so it's kept out of the notebook
// and the show, where it could pass for a note or move a rope.
import ./cast { Child }
import ./notebook { Notebook }
import ./taste { Taste }

// Any child may be given any taste, even one that's another child's.
pub data Guess { child: Child, taste: Taste }

// What the player wrote for this child, whether or not the child has since answered.
pub fn written_for(guesses: [Guess], child: Child) -> Taste? {
  claim (result is none) == every guess in guesses { guess.child != child }
  claim if result is some(taste) { guesses.has(Guess { child, taste }) }

  guesses.first_where(guess => guess.child == child)?.taste
}

// This is none once the child has told their taste, since their answer takes the guess's place.
pub fn guess_at(notebook: Notebook, guesses: [Guess], child: Child) -> Taste? {
  if notebook.taste_of(child) is none { written_for(guesses, child) } else { none }
}

// The taste that the player goes by.
pub fn supposed_taste(notebook: Notebook, guesses: [Guess], child: Child) -> Taste? {
  claim if notebook.taste_of(child) is some(told) {
    result == told and guess_at(notebook, guesses, child) is none
  } else {
    result == written_for(guesses, child) and guess_at(notebook, guesses, child) == result
  }

  if notebook.taste_of(child) is some(told) { told } else { written_for(guesses, child) }
}
