// The kinds of biggest.
import ./cake { Cake, Sliver, Topping }
import ./carving { Slice }
import ./cast { Child }

// A taste belongs to one child, so no two children ever agree on what biggest means. A child who
// has several holds one of them for a whole evening.
pub table Taste | child: Child | motto: Str        | unit: Str         | units: Str {
  weight        | :olga        | "the heaviest"    | "gram"            | "grams"
  cherries      | :pip         | "most cherries"   | "cherry"          | "cherries"
  candles       | :cinder      | "most candles"    | "candle"          | "candles"
  crowd         | :cinder      | "most toppings"   | "topping"         | "toppings"
  elephant      | :tuppence    | "the elephant"    | "elephant"        | "elephants"
  lion          | :tuppence    | "the lion"        | "lion"            | "lions"
  seal          | :tuppence    | "the seal"        | "seal"            | "seals"
  width         | :mimi        | "the widest"      | "sliver"          | "slivers"
  roses         | :mimi        | "most roses"      | "rose"            | "roses"
  stars         | :presto      | "most stars"      | "star"            | "stars"
  variety       | :presto      | "most kinds"      | "kind of topping" | "kinds of topping"
  length        | :lofty       | "the longest"     | "centimeter"      | "centimeters"
  bareness      | :lofty       | "most bare icing" | "bare sliver"     | "bare slivers"
}

// How big a piece of cake is, to someone who has this taste.
pub fn Taste.measure(self, piece: [Sliver]) -> Size {
  match self {
    :weight => piece.sum(sliver => sliver.grams())
    :cherries => count_of(:cherry, piece)
    :candles => count_of(:candle, piece)
    :crowd => piece.sum(sliver => sliver.toppings.size)
    :elephant => count_of(:elephant, piece)
    :lion => count_of(:lion, piece)
    :seal => count_of(:seal, piece)
    :width => piece.size
    :roses => count_of(:rose, piece)
    :stars => count_of(:star, piece)
    :variety => Topping.all.count(topping => has_topping(topping, piece))
    :length => piece.map(sliver => sliver.reach).max() else 0
    :bareness => piece.count(sliver => sliver.toppings.is_empty())
  }
}

// This is why a child's hope need only try the widest slice at each place.
pub proof fn more_cake_is_never_smaller(taste: Taste, piece: [Sliver], from: Int, to: Int) {
  require 0 <= from <= to <= piece.size
  claim if taste.measure(piece) returns whole and taste.measure(piece[from..to]) returns size {
    size <= whole
  }

  part = piece[from..to]
  match taste {
    :length => {
      prove every sliver in piece { sliver.reach <= taste.measure(piece) }
      prove every sliver in part { sliver.reach <= taste.measure(piece) }
      prove taste.measure(part) <= taste.measure(piece)
    }
    :variety => {
      prove every topping: Topping {
        if has_topping(topping, part) { has_topping(topping, piece) }
      }

      prove taste.measure(part) <= taste.measure(piece)
    }
    :weight | :width | :bareness => prove taste.measure(part) <= taste.measure(piece)
    :crowd => prove part.sum(sliver => sliver.toppings.size) <= piece.sum(sliver => sliver.toppings.size)
    else => prove every topping: Topping {
      if count_of(topping, part) returns few and count_of(topping, piece) returns all { few <= all }
    }
  }
}

pub fn Taste.size_of(self, cake: Cake, slice: Slice) -> Size {
  @measure(cake[slice.from..slice.to])
}

// A size with its unit, such as "3 cherries".
pub fn Taste.amount(self, size: Int) -> Text { size.with_noun(@unit, @units) }

pub fn count_of(topping: Topping, piece: [Sliver]) -> Size {
  piece.sum(sliver => sliver.toppings.count(other => other == topping))
}

fn has_topping(topping: Topping, piece: [Sliver]) -> Bool {
  piece.any(sliver => sliver.toppings.has(topping))
}
