// What's said once a slice is on its plate. A line that comes in two versions takes a Bool.
import ../rules/cast { Child }
import ../rules/patter { Patter }

pub fn pitch(child: Child, patter: Patter) -> Text {
  match patter {
    :praise => praise(child)
    :secret => "Psst. {secret(child)}"
    :fib => "This slice, {child.called}, {tall_tale(child)}."
  }
}

table praise(child: Child) -> Str {
  :olga     => "Behold, a slice with shoulders! Bend at the knees, madam."
  :pip      => "What balance! What poise! A slice that was born to be airborne!"
  :cinder   => "A scorcher! A sizzler! The front row is advised to lean back!"
  :tuppence => "A colossal slice, for a colossal gentleman!"
  :mimi     => "It flies through the air with the greatest of ease, and it lands icing up!"
  :presto   => "Nothing up its sleeves, and yet: astonishing!"
  :lofty    => "A slice of great stature! A slice that other slices look up to!"
}

table secret(child: Child) -> Str {
  :olga     => "I grunted when I lifted this one. Tell no one."
  :pip      => "I nearly dropped this one just now, and I caught it."
  :cinder   => "It’s a tiny bit burnt underneath."
  :tuppence => "If you lie down next to it, it’s taller than you."
  :mimi     => "This one came all the way here without a net."
  :presto   => "There’s a false bottom. It’s jam."
  :lofty    => "It has a side that only you can see. The top."
}

table tall_tale(child: Child) -> Str {
  :olga     => "has a cannonball baked inside it"
  :pip      => "has forty invisible cherries on it"
  :cinder   => "was baked in a volcano"
  :tuppence => "is the one that Mimi dreams about"
  :mimi     => "was sent by an admirer, who is a duke"
  :presto   => "is a much larger slice in disguise"
  :lofty    => "is nine feet long and very far away"
}

pub fn tattling(dupe: Child) -> Text {
  "Guess what, everybody! {dupe.called}’s slice {tall_tale(dupe)}! Why are you all laughing?"
}

pub table disillusion(dupe: Child) -> Str {
  :olga     => "I have squeezed it. There is no cannonball. Now I would like to squeeze something else."
  :pip      => "I’ve been juggling those cherries for five minutes. In front of PEOPLE."
  :cinder   => "This is from an oven, isn’t it? An ordinary, indoor oven."
  :tuppence => "Mimi dreams about MIRRORS. I forgot. You’re a bad grown-up."
  :mimi     => "There’s no duke? But I’ve already turned him down!"
  :presto   => "Deceived! By an amateur! I shall never get over it."
  :lofty    => "Hang on. If it’s very far away, how am I holding it?"
}

// What a child says on hearing their own kind of patter used again. A fourth fib has nothing left
// to spoil.
pub table misgiving(patter: Patter, times_told: Int) -> Str? {
  :secret | 2 => "Are you whispering? I thought whispering was our thing."
  :secret | _ => "Oh, so EVERYBODY gets a secret. That’s just news."
  :fib    | 2 => "TWO miracles in one cake? That story about my slice is wearing thin."
  :fib    | 3 => "Another one? That story about my slice has worn right through. It’s just cake."
  _       | _ => none
}

pub table triumph(child: Child, is_other_version: Bool) -> Str {
  :olga     | false => "Good. I have won. I will carry it home, and also the table."
  :olga     | true  => "Next to this, everything is crumbs. I will be gracious about it. HA."
  :pip      | false => "Mine’s the biggest! Mine’s the, hup, biggest! Mine’s the, whoops, biggest!"
  :pip      | true  => "Have you seen what the others call big? Can none of them count?"
  :cinder   | false => "I win! Nobody stand in front of me when I burp."
  :cinder   | true  => "Biggest by a mile. I’m getting a warm feeling inside. Fetch the bucket."
  :tuppence | false => "I WON. Honk. That was my nose, agreeing."
  :tuppence | true  => "Mimi. Mimi. Mimi. Look what I’ve got. Mimi. Look. Mimi."
  :mimi     | false => "The biggest, for me? Oh, I couldn’t possibly. Let go of the plate."
  :mimi     | true  => "I should like to thank all the little people, and their little slices."
  :presto   | false => "The biggest slice, exactly as I predicted in this sealed envelope."
  :presto   | true  => "You think you chose that freely. For my next trick, I shall make it vanish."
  :lofty    | false => "That’s the biggest, all right. Could someone pass it up?"
  :lofty    | true  => "I’ve won. I’d jump for joy, but we all remember last time."
}

// The end of a complaint, after the figures.
pub table outrage(child: Child, is_other_version: Bool) -> Str {
  :olga     | false => "I am not angry. The spoon was already this shape."
  :olga     | true  => "Somebody is going to be picked up."
  :pip      | false => "I counted twice, once behind my back!"
  :pip      | true  => "I’m going to throw something, and I’m not going to catch it."
  :cinder   | false => "I’m fuming. No, really, open a flap."
  :cinder   | true  => "Lovely tent, this. Dry, isn’t it?"
  :tuppence | false => "I’m going to hold my breath until my hat comes off."
  :tuppence | true  => "This smile is only painted on."
  :mimi     | false => "I shall faint, and from a great height."
  :mimi     | true  => "I have never been so let down, and I’ve been dropped."
  :presto   | false => "I need a volunteer. It’s for the trick with the saw."
  :presto   | true  => "Kindly step into this cabinet."
  :lofty    | false => "I won’t take this sitting down. I can’t."
  :lofty    | true  => "Did you think I wouldn’t see? From HERE?"
}

// What a waiting child says of a plate that they still hope to beat.
pub table heckle(child: Child, is_other_version: Bool) -> Str {
  :olga     | false => "I heard that plate creak. Mine must creak louder."
  :olga     | true  => "May I hold that? Only to check. You can stay attached."
  :pip      | false => "Throw it here a second. I nearly always throw things back."
  :pip      | true  => "Look behind you! No? Worth a try."
  :cinder   | false => "That looks a bit cold. Want me to breathe on it?"
  :cinder   | true  => "You’re not even going to eat the best bits, are you?"
  :tuppence | _     => "I want that. What is it?"
  :mimi     | false => "How brave of you to be seen with that. Mine will be bigger."
  :mimi     | true  => "I’m not looking at it. Tuppence, I am NOT looking at it."
  :presto   | false => "Might I borrow that, and a large handkerchief?"
  :presto   | true  => "You are feeling sleepy. You are feeling full."
  :lofty    | false => "Nice slice. Shame if someone stepped in it."
  :lofty    | true  => "I’m not looming. This is just where I am."
}

pub table retort(owner: Child, rival: Child, is_other_version: Bool) -> Str {
  :mimi     | :tuppence | _     => "I’m looking at a sprout now, Tuppence. Ooh, what a lovely sprout."
  :tuppence | :mimi     | _     => "You’re LOOKING at it! This is the best day of my life."
  :olga     | :lofty    | _     => "You are standing on two sticks. I eat with bigger sticks."
  :presto   | :cinder   | _     => "Keep away. The rabbit’s eyebrows have only just grown back."
  :cinder   | :pip      | _     => "Go on, juggle it. I’ll light it for you."
  :olga     | _         | false => "We can arm wrestle for it. Bring both arms."
  :olga     | _         | true  => "Come and take it. I would enjoy that."
  :pip      | _         | false => "It’s in this hand. No, this one. No, this one."
  :pip      | _         | true  => "You can have it when it comes down. It isn’t coming down."
  :cinder   | _         | false => "Come any closer and it’s toast. So are you."
  :cinder   | _         | true  => "Too late. I’ve licked it, and it’s still glowing."
  :tuppence | _         | false => "I’ve got eleven uncles, and they’re all in that little car."
  :tuppence | _         | true  => "You can’t have it. I’ve already sat in it."
  :mimi     | _         | false => "Green really isn’t your color, darling."
  :mimi     | _         | true  => "So sorry, I can’t hear you over the applause."
  :presto   | _         | false => "Slice? What slice? Search me."
  :presto   | _         | true  => "One more word, and you’ll spend the week as a dove."
  :lofty    | _         | false => "Help yourself. Go on. Jump."
  :lofty    | _         | true  => "Sorry, did somebody’s hat say something?"
}
