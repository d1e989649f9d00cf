# Seven Biggest Slices

Cut one lopsided cake for seven jealous circus children, and send them all away certain that they got the biggest slice. No two of them agree on what *biggest* means, which is your only hope. Olga goes by weight, Pip counts cherries, and little Tuppence only wants the sugar animal that his sister Mimi was looking at.

The game is a web page of HTML and SVG, written in Stet. To start it, you need Stet and Node 22.15 or later. Run this in the project's folder, and open http://127.0.0.1:8080.

    stet run --watch

## How to play

The cake has 35 slivers, and slices come off clockwise from the notch. Each child measures them by a private *taste*, and a *rope* runs from the child to every plate that seems bigger than their own. A tie is a win. Serve all seven and take your bow. If no ropes are left, the poster bills you as a marvel, and otherwise as the cause of a riot.

You choose who steps up for each slice, and their scene has three steps.

1. **Ask one question.** You can learn the child's taste, have them flag a spot in their fair share, or unmask one of the night's two *tattlers*. Answers go in your notes, and the child's greeting is a free hint. You may ask, and send them back to wait.
2. **Swing the knife.** Drag its handle, drag on the cake, or use the slider. A warning names anyone whom the slice would upset, if you know their taste or have filled in a guess at it.
3. **Pick your patter, and serve.** Praise, a secret or a fib makes the slice seem bigger to the child who gets it. But if a tattler is served after a fib, they repeat it, and none of the night's patter works.

Five stars take a division that would be fair without any patter, and every cake has one. Any fib, even a worn-out one, limits you to three. Between scenes you can chalk a plan of the whole cake before you cut it. If you fall short, the playbill names your *slip*, the serving that lost the five stars, and lets you go back to it.

### Five stars on cake 1

**This is a spoiler.** Open a fresh cake 1, and call the children in this order. Press − or + until the slice is as wide as the table says, leave the patter on "Praise it", and press "Cut and serve".

| Child | Slivers wide | They win with |
|-|-|-|
| Pip | 5 | 5 cherries |
| Lofty | 4 | 25 centimeters |
| Olga | 6 | 296 grams |
| Presto | 4 | 4 stars |
| Tuppence | 4 | 1 elephant |
| Cinder | 4 | 4 candles |
| Mimi | 8, which is all that's left | 8 slivers |

Press "Take your bow", and the poster calls you "The eighth marvel of the world".

## What is proved

`stet prove` proves the claims in site/src/rules, for every cake and every way of playing. They leave three gaps. How each taste measures a slice is only tested, and every rule about envy relies on it. That your click leads to the right move, through the page and `diary.stet`, is only tested too. And no proof says what the page draws or says, or that it can't panic or hang.

**The slices add up to exactly one cake** (`carving.stet`). The queue holds each waiting child once, and there's always a sliver left for each. The knife can reach every cut that allows that and no other, and the last child gets all that's left. At the end each child has one slice, and each sliver is in exactly one.

**Every cake has an honest division** (`evening.stet`). Each cake is checked as it's made, and it's proved that none comes into play without passing. In one that passes, no child has another's taste, two different children tattle, and there's a division in which each child finds their slice the biggest, with no ties or patter. No patter can leave envy in that division. Olga always goes by weight, Pip by cherries and Tuppence by an animal.

**Every rope follows from tastes you could have discovered** (`envy.stet`, `hope.stet`, `show.stet`). A child has one rope to each plate that beats their own after patter, and no others. Ropes are slack or taut just as "Ropes" says below, and one snaps just when its plate is no longer coveted. You can ask all seven children before the first cut, since asking costs no cake and nobody else's question. A child answers the question that was put, and no note is false. Only asking for a taste puts it in your notes, and asking for a tattler unmasks a new one until you know both, and never an innocent child.

**Patter does what "Patter" says below** (`patter.stet`, `show.stet`). Serving records the slice and its patter after the earlier ones, and adds nothing to your notes but a tattler who tattles. Patter affects only its own slice, and never causes envy. At most one slice seems unbeatable, which takes a fib, and every other child has a rope to any plate that's over twice as big as their own.

**The warning is true, and keeps secrets** (`forecast.stet`). If you've learned a child's taste or guessed it rightly, it names them for the troubles under "The warning" below, and for no others, and their gauges show what serving will give. It predicts nothing about a child whose taste is unknown, and gives away no taste or tattler, nor whether a guess is right. There's one exception. If a tattler whom you haven't unmasked is about to repeat a fib, the warning and the gauges count on patter that will fail, and may miss a jealous child. It then says that the fib may be repeated, and the trouble that it does name still comes true.

For those of the six with a plate whose taste you've learned or guessed rightly, the sixth cut's warning foretells the ending. One who is named ends jealous. One who isn't ends content, unless the last child's patter or a repeated fib weakens their own.

**The billing is earned** (`billing.stet`). You're a marvel just when nobody covets a plate, and get five stars just when the division is fair without patter and you told no fib. A marvel has more stars than any riot. Only a fib makes you a fibber or a humbug, and a great riot takes three or more jealous children.

**The slip is where five stars were lost** (`slip.stet`, `ending.stet`). A finished show has one just when it earned under five. From just before it, the rest can be served for five stars with any patter but a fib, and from just after it, they can't. It's blamed on a fib just when it came with one, and on the cut just when no fair division begins that way. Going back takes a bow and a slip, and keeps the earlier slices, their patter, your notes and who has had a question.

**A plan is exactly one cake, and its figures are true** (`plan.stet`, `reckoning.stet`). It begins with the served slices, gives each child a sliver or more and ends at the notch, so its next slice can always be served. A new plan, a swap, a moved mark and a served slice each give the plan that "The chalk" describes. A child has figures just when their taste is told or guessed, and unless the guess is wrong, they're what serving the plan would give without patter. They give away no taste, nor whether a guess is right. The plan is called fair just when all seven have told their tastes and are content.

**Chalk and guesses change nothing else** (`diary.stet`, `guesses.stet`). Neither changes the other, or any slice, rope, note, question or billing, and neither adds to the list of moves. A child who hasn't told their taste can be given any taste or none, which changes nobody else's. A told taste is the one that counts, and no move changes what you wrote.

**An evening is kept** (`diary.stet`). What's kept gives back the same slices, ropes, notes, questions, plan, guesses and bow. Even if it's damaged, you get either a fresh cake or an evening that could have been played. Only cutting the cake again earns a new question, and that takes a served slice. It keeps the cake, its tastes and tattlers, and your notes.

## What is only tested

`stet test` runs the tests, and most of the page's need Chromium. They cover the three gaps above, and these:

- The baker finds a cake that passes, and its answer can be cut with the page's controls. If the baker gave up you would get cake 1 again, but in one run it succeeded for every number up to 999,999. Six numbers are held to the cakes that they've always baked.
- Whole evenings match a plain model (`model.tests`) in their tastes, their billing and how slack each rope is. The warning matches it too with guesses at random, so a wrong guess says what a child with that taste would feel.
- After each event, five claims in `game.stet` check that the knife is at a cut that can be served, that chalking is done between scenes, that the billing is this show's, and that the slip and the honest division wait for the bow.
- The page saves and reopens each cake's evening, old ones included, and your name and sound switch. It follows other tabs, and plays on when storage is full. That what's saved wins is checked against a model, in random orders of events.
- The page's words are true, including each child's greeting, answer, motto, complaint and verdict, the plan's count of who is content, and the slip. A guess is shown as one, a child says when their fib wears thin, and no fib comes out without a warning beside the patter.
- No flag hides a topping or another flag, on cakes drawn at random, and in one run no banner covered a topping, a plate or another banner on any cake. The chalk hides no topping or banner, and the honest division's names hide no topping and are clear of the notch's arrow.
- The knife starts on the plan's mark, the next step is in view at 390 by 800, and a double press does just what a single one does at three screen sizes.

The sounds and the motion of the animations aren't tested. Stet's pages are experimental, and this one has only been tried in Chromium.

## The rules in detail

### Ropes

A served child's ropes are taut. A waiting child's plate is empty, so they have ropes too. Their *hope* is the best slice that they could still be served, at any place in the order, with a sliver left for every other waiting child. Their rope tightens as their hope falls, and is taut once the plate is bigger, so a tie leaves it slack. The warning and the child's complaint go by their hope, while the gauge "Left on the stand" measures the whole stand.

### Patter

Praise makes a slice seem a quarter bigger. One secret doubles it, two secrets add half each, and three are worth nothing. One fib makes its slice unbeatable, two fibs double each of theirs, and three or more add nothing. Sizes round down, and twice nothing is nothing. Secrets and fibs are counted apart, and a new one weakens the earlier ones of its kind at once.

A later tattler repeats even a worn-out fib. That spoils the patter that came before and after it, and puts the tattler in your notes.

### The warning

The warning names each child whom the slice under the knife would leave jealous, or waiting with a taut rope. It looks no further, so "No trouble" doesn't promise that the rest can be shared fairly. The sixth cut makes the last slice too, so there it also names each of the six with a plate who would envy that one, by the patter as it stands once the sixth is served. After a fib, it also warns if the child who has stepped up might be a tattler.

### Guesses

"Fill in a taste" in a child's scene, or "Taste" under their name in the plan, lists all thirteen tastes and "no guess". In the plan, served children have it too. A guess is free, and shows with a question mark on the nameplate and in the queue. The game never says whether it's right, and it doesn't show what Mimi was looking at. If you ask for that child's taste, their answer takes its place for good. Until then it stays with the cake, through cutting again, going back and rubbing out the plan.

The children go by their true tastes, but the plan's figures, the gauges and the warning take a guess at its word. The plan and the warning say when they rest on one, and a warning that names nobody as jealous or short of cake rests on every guess.

### The chalk

"Chalk a plan" is offered between scenes, while two or more children wait. Served slices are fixed in the plan, and the waiting children start in the queue's order, with shares as even as can be and the wider ones last. Pick two of their names to swap them, which leaves the marks where they are. Move a mark with its + and − or drag it on the cake, and it stops a sliver short of its neighbors. You can also rub the plan out.

For each child whose taste is told or guessed, served or waiting, the plan measures their slice and each bigger one, without patter. The others are unknown. If all seven are content but any taste is a guess, it says that they're content if you've guessed right.

The queue points out who's next in the plan, and when that child steps up, the knife starts on their mark. You may still serve anyone, anywhere. The other waiting children then keep their order and the marks that end their slices, except that the last ends at the notch, and a mark that would leave less than a sliver is pushed clockwise just far enough. Serving as planned, cutting again and going back leave the plan as it is, so slices that return to the stand turn to chalk.

### After the bow

You can see the honest division, with each slice's name and slivers, and check every figure. A child's verdict says if it took patter to win them over, and which. You can put your own name on the poster, and a blank one is billed as "The Great Slicini".

The slip is only named after a bow with under five stars. It's the first serving that came with a fib, or left no way to finish fairly without patter, and the playbill says which, or both. Every fair division counts, ties included. "Go back to that slice" returns to the interval just before it, and a fib that's taken back no longer counts.

"Cut this cake again" is offered after the bow, and between scenes once a slice has been served. It asks for no confirmation. You keep your notes, guesses and plan, and the slices, questions and patter start afresh.

### Other cakes, and what the browser keeps

A cake's number is in the address, as in `?cake=12`, and always bakes the same cake. The numbers run from 1 to 999,999, and any other address opens cake 1. "Send for another" is offered between all scenes and goes on to the next, or from the last to the first.

Each cake's evening is kept as a list of your moves, with your latest plan and guesses. Your stage name and the sound switch are kept once, for all cakes. By any route, you come back between scenes to the latest squabble, or to your billing if you had bowed. Who had stepped up, the knife's place and unserved patter aren't kept.

- An evening that can't be read, or couldn't have come from playing that cake, starts afresh with no notes. A kept plan that isn't one cake, or doesn't fit the served slices, is rubbed out, and the rest stands. An evening from before there were plans or guesses opens with none.
- If the browser won't keep an evening, the game plays on and says so between scenes. The evening lasts until the page is reloaded or closed, and is saved with your next change once there's room.
- Two tabs on one cake share its evening, and what's saved wins. Each tab takes up what the other saves, even if it was hidden meanwhile, and drops anything that it couldn't keep. If you make a change before your tab has heard of a save, the change is dropped, and you're between scenes in the saved evening.
- Emptying the storage isn't a save, and nor are changes that leave the saved evening just as this tab last saw it. Browsers have no lock for storage, so two saves within a few milliseconds can still cross.

A list of moves grows by under 500 bytes each time that its cake is cut, while a plan takes about 110 bytes and seven guesses under 300. Timed by hand, a cake that had been cut 1,000 times opened without a noticeable wait, but one cut 11,000 times, which about fills the storage, took over 30 seconds. Each slip that you went back to is found again on opening. Most take no time that could be measured, and the hardest first slice of cakes 1 to 30 took 0.2 seconds in a development build.

### On the screen

A flag is planted at the crust of its sliver and leans outward, so that it hides no topping. Its banner has its child's color and two letters of their name. It goes once its child or its sliver is served. In the chalk and the honest division, a name that's too long for its slice gets two letters too. The honest division is drawn a little smaller where that keeps its names off the notch's sign and arrow.

A double click or tap on a child, a question or a taste does just what a single one does, since a press on that same spot is ignored for half a second.

On a phone, the nameplates grow and leave out each child's act, and a scene leaves out the words of your patter. The gauges for a guess take a scroll until the child has had their question. On a short screen the queue is one row, without the tastes.

## Known limits

- On a phone, a nameplate can cover the end of a slice's label, as in the honest division of cakes 9 and 81.
- A chalked name can lie on the notch's sign or a flag's pole, or be clipped by a banner.
- While chalking, a press within half a sliver of the notch can take the mark on its other side.
- On a phone, a scroll that starts on the slider moves the knife, and a served plate's contents can't be read by touch.
- The plan's sheet doesn't say when storage is full, and an unreadable evening starts afresh without a word.

## The code

All of it is in site/src. A test sits beside the file that it tests, and what tests share is in `helpers.tests` and `rules/house.tests`.

| Where | What |
|-|-|
| rules/ | The game, as plain types and functions with their claims |
| script/ | What everyone says |
| art/ | The drawings, and where they stand and how much room they take |
| playbill/ | The sheet on which the scenes are played |
| game.stet | What's happening on the stage, and what the player can do there |
| shelf.stet | Each cake's kept evening, and the rule that what's saved wins |
| address.stet, stage_name.stet | The cake's number, and the player's name |
| presses.stet | The shield that takes the second half of a double press |
| The other files | The poster, its ropes, knife and chalk, and the band |

It uses Stet's look, dialog, menus, tooltips, icons and data table. It leaves out widgets/combobox, since thirteen tastes need no search, widgets/shortcuts, since the native controls already have their keys, and widgets/tabs, since the honest division changes the whole poster and not one panel. The plan leaves out extra/sortable, which slides a row into a gap where the plan swaps two, widgets/range_slider, which has two thumbs where the plan has six marks, and extra/data_table, since it's a strip of buttons and a list of sentences.
