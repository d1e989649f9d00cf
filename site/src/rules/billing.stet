// How the poster bills the player once the cake is gone.
import ./carving { slices_make_one_cake }
import ./cast { Child }
import ./envy { covets, is_jealous, is_truly_bigger, jealous_children }
import ./show { Show }

pub table Billing | is_marvel: Bool | stars: Int {
  wonder          | true            | 5
  silver_tongue   | true            | 4
  humbug          | true            | 3
  needless_fibber | true            | 3
  scuffle         | false           | 2
  riot            | false           | 1
}

claim every billing: Billing { (billing.stars >= 5) == (billing == :wonder) }
claim every billing: Billing { (billing.stars >= 3) == billing.is_marvel }

table billing_for(jealous: Int, has_fibbed: Bool, is_truly_fair: Bool) -> Billing {
  0     | false | true  => :wonder
  0     | false | false => :silver_tongue
  0     | true  | false => :humbug
  0     | true  | true  => :needless_fibber
  1..=2 | _     | _     => :scuffle
  _     | _     | _     => :riot
}

pub fn billing_of(show: Show) -> Billing {
  require show.is_over()
  claim result.is_marvel == every child: Child {
    every plate: Child { not covets(show, child, plate) }
  }

  spec is_fair = every child: Child {
    every plate: Child { not is_truly_bigger(show, child, plate) }
  }

  spec has_lied = any pitch in show.pitches { pitch.patter == :fib }

  // A fair division with no fib always wins the top billing, and no amount of talk does.
  claim (result == :wonder) == (is_fair and not has_lied)

  // The poster doesn't call an honest player a liar, or a fair knife unfair.
  claim (result == :needless_fibber) == (is_fair and has_lied)
  claim if result == :silver_tongue { not is_fair and not has_lied }
  claim if result == :humbug { not is_fair and has_lied }

  // It takes three to make a great riot.
  claim (result == :riot) == (Child.all.count(child => is_jealous(show, child)) >= 3)

  proof slices_make_one_cake(show.carving)
  is_truly_fair =
    Child.all.all(child => not Child.all.any(plate => is_truly_bigger(show, child, plate)))
  billing_for(jealous_children(show).size, show.has_fibbed(), is_truly_fair)
}
