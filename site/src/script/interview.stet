// What's said before the knife falls.
import ../rules/cast { Child }
import ../rules/notebook { Answer, Question }
import ../rules/taste { Taste }

// A greeting hints at the child's taste, so a sharp player can spend the question on something
// else.
pub table greeting(taste: Taste) -> Str {
  :weight   => "Papa says never trust a cake you can lift with one hand."
  :cherries => "One, two, three, hup! Don’t mind me. I’m only counting the round red ones."
  :candles  => "You can keep the sponge. Does any of it come already on fire?"
  :crowd    => "I’ll swallow anything, me. Anything at all. Just pile it on."
  :elephant => "Mimi was looking at something. It had a long nose. I’ve always wanted it."
  :lion     => "Mimi was looking at something. It had big hair. I’ve always wanted it."
  :seal     => "Mimi was looking at something. It had a ball. I’ve always wanted it."
  :width    => "A little swing is no swing at all, darling. Let’s see yours."
  :roses    => "When I take my bow, people throw things. Fragrant things, ideally."
  :stars    => "Pick a slice, any slice. No, not that one. One that twinkles."
  :variety  => "A true magician never pulls the same thing out of the hat twice."
  :length   => "Hello, down there. I don’t mind thin. Some of the best people are long and thin."
  :bareness => "Mind how you go. I trod on a cherry once, and landed in the next town."
}

pub table wording_of(question: Question) -> Str {
  :taste   => "What makes a slice the biggest?"
  :spot    => "Which bit would suit you?"
  :tattler => "Who here repeats everything?"
}

pub table use_of(question: Question) -> Str {
  :taste   => "learn their measure"
  :spot    => "flag a fair spot"
  :tattler => "unmask a tattler"
}

pub fn reply(child: Child, answer: Answer) -> Text {
  match answer {
    :taste(taste) => creed(taste)
    :spot(_) => pointing(child)
    :tattler(tattler) if tattler == child =>
      "Me. I can’t help it. I’m going to tell everyone you asked."
    :tattler(tattler) => gossip(child, tattler.called)
  }
}

table creed(taste: Taste) -> Str {
  :weight   => "Weight. The heaviest slice is the biggest. Everything else is poetry."
  :cherries => "The most cherries! Cake is just a way of carrying them about."
  :candles  => "The most candles, obviously. You eat them wick first."
  :crowd    => "The most things on top. Fruit, wax, livestock, they all count as one."
  :elephant => "The one with the sugar elephant. Mimi looked at it, so it’s mine."
  :lion     => "The one with the sugar lion. Mimi looked at it, so it’s mine."
  :seal     => "The one with the sugar seal. Mimi looked at it, so it’s mine."
  :width    => "The widest, darling. I count the slivers as the knife swings past."
  :roses    => "The most roses. One doesn’t eat them. One is seen with them."
  :stars    => "The most stars. It’s how they rank hotels, and it’s how I rank cake."
  :variety  => "The most different kinds of topping. Each animal is a kind. Six cherries is one."
  :length   => "The longest, from the point to the farthest crust. I can see it all from up here."
  :bareness => "The most slivers with nothing on them. Somewhere to put my feet."
}

table pointing(child: Child) -> Str {
  :olga     => "There. I have pushed my flag in. Also through the table. Sorry."
  :pip      => "Watch the flag: over the shoulder, under the leg, and… there!"
  :cinder   => "Round about that flag. The one that’s smoking."
  :tuppence => "That bit, by my flag. I licked the flag."
  :mimi     => "I dropped a little flag on it as I flew over. So careless of me."
  :presto   => "Is THIS your flag? No. It’s mine, and so is the cake under it."
  :lofty    => "I let go of a flag a minute ago. It should be landing about… there."
}

fn gossip(child: Child, name: Str) -> Text {
  match child {
    :olga => "{name}. I can hold a pony over my head, and {name} cannot hold one tongue."
    :pip => "{name} drops everything. Clubs, hints, other people’s business."
    :cinder => "Tell {name} anything and it spreads like… well, like my bedroom did."
    :tuppence => "{name} told everyone what I did in the cannon."
    :mimi => "I never gossip. Unlike {name}. Pass it on."
    :presto => "{name} told the whole front row where I keep the rabbit."
    :lofty => "{name}. Even I hear it, and it has a long way to come."
  }
}
