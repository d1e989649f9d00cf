// Turns plain facts into words.
import ../rules/cake { Sliver, Topping }
import ../rules/cast { Child }
import ../rules/guesses { Knowledge }
import ../rules/taste { Taste, count_of }

// Such as "Olga, Pip and Mimi".
pub fn names(children: [Child]) -> Text {
  if children.is_empty() { "nobody" } else { in_a_list(children.map(child => "{child.called}")) }
}

pub fn in_a_list(items: [Text]) -> Text {
  last = items.last() else return ""
  others = items[..items.size - 1]
  if others.is_empty() { last } else { "{others.join(", ")} and {last}" }
}

// What a child wants, so far as the player knows. A guess always has its question mark.
pub fn motto_of(known: Knowledge) -> Text? {
  match known {
    :told(taste) => "{taste.motto}"
    :guessed(taste) => "{taste.motto}?"
    :unknown => none
  }
}

// All that any child could care about in a piece of cake.
pub fn facts_about(piece: [Sliver]) -> List<Text> {
  var facts: List<Text> = [
    "{Taste.width.amount(piece.size)} wide ({Taste.bareness.measure(piece)} bare)",
    "{Taste.length.measure(piece)} cm long",
    "{Taste.weight.measure(piece)} g",
  ]

  for topping in Topping.all {
    count = count_of(topping, piece)
    if count > 0 { facts.push(count.with_noun(topping.one, topping.many)) }
  }

  facts
}

pub fn description(piece: [Sliver]) -> Text { facts_about(piece).join(", ") }
