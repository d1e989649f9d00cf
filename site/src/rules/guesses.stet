// The tastes that the player has filled in. A guess may be wrong, so it's kept out of the notebook
// and the show, where it could pass for a note or move a rope.
import ./cast { Child }
import ./notebook { Notebook }
import ./taste { Taste }

// Any child may be given any taste, even one that's another child's.
pub data Guess { child: Child, taste: Taste }

// What the player has to go on for one child's taste.
pub type Knowledge = told(Taste) | guessed(Taste) | unknown

// A child's answer takes the place of any guess.
pub fn knowledge_of(notebook: Notebook, guesses: [Guess], child: Child) -> Knowledge {
  claim match result {
    :told(taste) => notebook.taste_of(child) == taste
    :guessed(taste) => notebook.taste_of(child) is none and guesses.has(Guess { child, taste })
    :unknown => notebook.taste_of(child) is none and every guess in guesses { guess.child != child }
  }

  if notebook.taste_of(child) is some(taste) { return :told(taste) }
  guess = guesses.first_where(guess => guess.child == child) else return :unknown
  :guessed(guess.taste)
}

// The taste that the player goes by, right or wrong.
pub fn Knowledge.taste(self) -> Taste? {
  claim every taste: Taste {
    (result == taste) == (self == :told(taste) or self == :guessed(taste))
  }

  match self {
    :told(taste) | :guessed(taste) => taste
    :unknown => none
  }
}

pub fn Knowledge.is_told(self) -> Bool { self is :told(_) }

pub fn Knowledge.is_guess(self) -> Bool { self is :guessed(_) }
