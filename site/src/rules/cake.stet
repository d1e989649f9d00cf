// A cake is a ring of thin slivers, numbered clockwise from the baker's notch. The knife only falls
// between slivers, so every share is a whole number and no topping is ever cut in two.

pub const sliver_count = 35

// A place where the knife can fall. Both 0 and `sliver_count` are the notch.
pub type Cut = Int where 0 <= it <= sliver_count

// The centimeters from the middle of the cake to its crust.
pub type Reach = Int where 14 <= it <= 25

pub table Topping | one: Str   | many: Str   | is_animal: Bool {
  cherry          | "cherry"   | "cherries"  | false
  candle          | "candle"   | "candles"   | false
  star            | "star"     | "stars"     | false
  rose            | "rose"     | "roses"     | false
  elephant        | "elephant" | "elephants" | true
  lion            | "lion"     | "lions"     | true
  seal            | "seal"     | "seals"     | true
}

pub data Sliver { reach: Reach, toppings: List<Topping> = [] }

// The cake is equally deep all over, so a sliver weighs as much as it looks.
pub fn Sliver.grams(self) -> Int { @reach * @reach / 10 }

pub type Cake = List<Sliver> where it.size == sliver_count
