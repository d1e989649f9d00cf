// What a forecast has to say. Only claims use these definitions.
part of forecast

// The player goes by a taste that this child doesn't have.
spec fn is_misjudged(show: Show, guesses: [Guess], child: Child) -> Bool {
  knowledge_of(show.notebook, guesses, child) is :guessed(guess)
    and guess != show.evening.taste_of(child)
}

// Whether the forecast says all that's true of the show by the notes and guesses, and no more.
spec fn Forecast.is_whole_story(self, show: Show, guesses: [Guess], child: Child) -> Bool {
  opaque
  (every other: Child {
    @follows_knowledge(show, guesses, other) and @matches_true_feelings(show, guesses, other)
  })
    and @scales?.taste == knowledge_of(show.notebook, guesses, child).taste()
    and if @scales is some(found) { found.measure_correctly(show, child) }
}

// What it says of this child follows from what the player knows. A guess is taken at its word,
// right or wrong.
spec fn Forecast.follows_knowledge(self, show: Show, guesses: [Guess], child: Child) -> Bool {
  supposed = knowledge_of(show.notebook, guesses, child).taste()
  @jealous.has(child) == (supposed is some(taste) and is_bound_to_envy_by(show, taste, child))
    and @shortchanged.has(child)
      == (supposed is some(taste) and is_shortchanged_by(show, taste, child))
    and @unknown.has(child) == (supposed is none)
    and @guessed.has(child) == knowledge_of(show.notebook, guesses, child).is_guess()
}

// Unless their taste is unknown or wrongly guessed, it says of this child just what they really
// feel.
spec fn Forecast.matches_true_feelings(self, show: Show, guesses: [Guess], child: Child) -> Bool {
  is_known = knowledge_of(show.notebook, guesses, child) != :unknown
  is_misjudged(show, guesses, child)
    or (@jealous.has(child) == (is_known and is_bound_to_envy(show, child))
      and @shortchanged.has(child) == (is_known and is_shortchanged(show, child)))
}

spec fn Scales.measure_correctly(self, show: Show, child: Child) -> Bool {
  @slice == plate_size_by(show, @taste, child)
    and @with_patter == show.belief_of(child).tolerates(@slice)
    and is_best_other_plate(show, @taste, child, @best_plate)
    and @left_over == @taste.measure(show.evening.cake[show.carving.edge..])
}

spec fn is_best_other_plate(show: Show, taste: Taste, child: Child, size: Int) -> Bool {
  opaque
  (every rival: Child { rival == child or plate_size_by(show, taste, rival) <= size })
    and any rival: Child { rival != child and plate_size_by(show, taste, rival) == size }
}
