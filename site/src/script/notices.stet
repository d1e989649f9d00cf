// What the reprinted poster and the morning paper say about the player.
import ../rules/billing { Billing }
import ../rules/cast { Child }
import ../rules/envy { is_truly_bigger, jealous_children }
import ../rules/show { Show }
import ../rules/slip { Slip }
import ./wording { names }

// The billing's two lines, of which the second is the larger.
pub table title_of(billing: Billing) -> (Str, Str) {
  :wonder          => ("The eighth", "marvel of the world")
  :silver_tongue   => ("The silver-tongued", "marvel of the age")
  :humbug          => ("A marvel, and a", "shameless humbug")
  :needless_fibber => ("A marvel, and a", "needless fibber")
  :scuffle         => ("The cause of a", "small but sticky riot")
  :riot            => ("Sole cause of the", "great cake riot")
}

pub table boast(billing: Billing) -> Str {
  :wonder          => "One cake! Seven winners! Not one word of a lie!"
  :silver_tongue   => "See a slice grow before your very ears!"
  :humbug          => "You won’t believe it! They did!"
  :needless_fibber => "An honest knife in a dishonest hand!"
  :scuffle         => "The management regrets to present"
  :riot            => "Wanted in three counties, for dessert"
}

pub fn review(show: Show, billing: Billing) -> Text {
  rioters = names(jealous_children(show))
  charmed =
    names(Child.all.filter(child => Child.all.any(plate => is_truly_bigger(show, child, plate))))
  match billing {
    :wonder => "Seven children left the tent last night, each with the biggest slice and each sorry for the other six. A professor who checked the figures is resting comfortably."
    :silver_tongue => "All seven went to bed victorious. Strictly speaking, {charmed} had grounds for complaint, but it was all so nicely put."
    :humbug => "All seven went to bed victorious. Readers are begged not to discuss the matter with {charmed}, now or ever."
    :needless_fibber => "The cake was divided with perfect fairness, and lied about anyway. The artist is understood to do it for love."
    :scuffle => "It had nearly gone well when {rioters} took a second look at the plates. The tuba is not expected to play again."
    :riot => "Disorder broke out at eight, led by {rioters}. Icing has been found on the church clock. The lions have asked to be moved somewhere quieter."
  }
}

const ordinals = ["first", "second", "third", "fourth", "fifth", "sixth", "seventh"]

pub fn account_of(slip: Slip) -> Text {
  reason = reason_for(slip.was_fib, slip.left_no_fair_ending)
  "{slip.slice.owner.called}’s slice, the {ordinals[slip.place]}, put five stars out of reach. {reason}"
}

table reason_for(was_fib: Bool, left_no_fair_ending: Bool) -> Str {
  true  | true  => "It came with a fib, and it left no way to finish fairly without patter."
  true  | false => "It was well cut, but it came with a fib."
  false | _     => "It left no way to finish fairly without patter."
}
