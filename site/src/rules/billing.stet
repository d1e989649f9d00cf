// How the poster bills the player once the cake is gone.
import ./carving { slices_make_one_cake }
import ./cast { Child }
import ./envy { covets, is_truly_bigger, jealous_children }
import ./show { Show }

pub table Billing | is_marvel: Bool | stars: Int {
  wonder          | true            | 5
  silver_tongue   | true            | 4
  humbug          | true            | 3
  needless_fibber | true            | 3
  scuffle         | false           | 2
  riot            | false           | 1
}

table billing_for(jealous: Int, has_fibbed: Bool, is_truly_fair: Bool) -> Billing {
  0     | false | true  => :wonder
  0     | false | false => :silver_tongue
  0     | true  | false => :humbug
  0     | true  | true  => :needless_fibber
  1..=2 | _     | _     => :scuffle
  _     | _     | _     => :riot
}

pub fn billing_of(show: Show) -> Billing {
  require show.is_over()
  claim result.is_marvel == every child: Child {
    every plate: Child { not covets(show, child, plate) }
  }

  // No amount of talk wins the top billing.
  claim if result == :wonder {
    not show.has_fibbed() and every child: Child {
      every plate: Child { not is_truly_bigger(show, child, plate) }
    }
  }

  proof slices_make_one_cake(show.carving)
  is_truly_fair =
    Child.all.all(child => not Child.all.any(plate => is_truly_bigger(show, child, plate)))
  billing_for(jealous_children(show).size, show.has_fibbed(), is_truly_fair)
}
