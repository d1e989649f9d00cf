# Seven Biggest Slices

Cut one lopsided cake for seven jealous circus children, and send them all away certain they won. No two of them agree on what *biggest* means, which is your only hope.

It's a page of HTML and SVG, written in Stet. Stet's pages are experimental, and this one has only been tried in Chromium.

    stet run --watch    # serves it; needs Node 22.15 or later
    stet test           # most page tests need Chromium
    stet prove

## How to play

Slices come off clockwise from the notch, and you choose who steps up for each.

1. **Ask one question.** Learn how the child measures a slice, have them flag a spot in their fair share, or unmask one of the night's two tattlers. You can ask, and send them back to wait. Their greeting is a free hint.
2. **Swing the knife.** Drag its handle, drag on the cake, or use the slider. The playbill warns you of trouble, but only from the tastes that you've learned or filled in. Once you've fibbed, it also warns of anyone who might be a tattler.
3. **Pick your patter.** Praise makes a slice seem a quarter bigger. One secret doubles it, two secrets add half each, and three are worth nothing. These round down. One fib makes its slice unbeatable, two fibs double each of theirs, and three or more add nothing. Twice nothing is nothing. Secrets and fibs are counted apart, and a new one weakens the earlier ones of its kind at once. If a tattler is served after a fib, even a worn-out one, they repeat it, and then none of the night's patter works. That tattler goes in your notes.

A flag is planted at the crust of its sliver, and leans outward, so that it hides no topping. Its banner has its child's color and two letters of their name.

The warning goes by the slice under the knife alone, so "No trouble" doesn't promise that the rest can still be shared fairly. The sixth cut is the exception, since it makes the last slice too. The warning then also names each of the six with a plate who would envy that one. It goes by the patter as it stands once the sixth slice is served, so it doesn't allow for the last child's patter, or for their repeating a fib.

A double click or tap on a child, a question or a taste does just what a single one does. For half a second, a press on that same spot is ignored.

A rope runs from each child to every plate that seems bigger than their own. A tie is a win: it's no cause for envy, and five stars allow it.

A waiting child's plate is empty, so they have ropes too. Their *hope* is the best slice, by their taste, that they could still be served, at any place in the order, with at least a sliver for every other waiting child. Their rope tightens as their hope falls, and is taut once the plate is bigger. A tie leaves it slack. The playbill's warning and the child's complaint go by the same figure, while "Left on the stand" measures the whole stand.

Finish with no ropes, and the poster bills you as a marvel. Five stars take a division that needed no patter, and no fib. Any fib, even a worn-out one, limits you to three. Afterward you can see the honest division, with each slice's name and slivers, and check every figure. A child's verdict says if it took patter to win them over, and which.

"Cut this cake again" is offered after the bow, and between scenes once a slice has been served. It asks for no confirmation. You keep your notes, your guesses and your plan, and the slices, questions and patter start afresh.

In the honest division, as in the chalk, a name that's too long for its slice gets two letters. The cake is drawn a little smaller where that keeps the names off the notch's sign and arrow.

A cake's number is in the address, as in `?cake=12`, so you can send it to a friend. A number always bakes the same cake, and an address without one opens cake 1. "Send for another" is offered between all scenes.

### Filling in a taste

If you think you know a child's taste, you can write it down without asking. Use "Fill in a taste" in their scene, or "Taste" under their name in the plan, where served children have it too. Pick any of the thirteen tastes from the list. The same list picks another, or clears it with "no guess".

What you fill in is a *guess*, and the game never says whether it's right. It shows with a question mark on the child's nameplate and in the queue. The plan's figures, and the gauges and the warning beside the knife, go by it, right or wrong, and the plan and the warning say when they rest on one. A warning that names nobody as jealous or short of cake rests on every guess, fib or no fib. The children still go by their true tastes, so a guess changes no slice, rope, chalk mark or billing. Nor does it show what Mimi was looking at.

A guess costs no question and earns none. If you ask for that child's taste, their answer takes its place for good. Until then it stays with the cake, through cutting it again, going back and rubbing out the plan.

### The chalk

Between scenes, while two or more children wait, "Chalk a plan" marks out the whole cake. Served slices are fixed in it. The waiting children start in the queue's order, with shares as even as can be, the wider ones last. You can swap any two of them, move any mark between them, or rub the plan out. To swap, pick two names. To move a mark, use its + and − or drag it on the cake. A swap leaves the marks where they are, and a mark stops a sliver short of its neighbors. Chalking changes no slice, rope, note, question or billing.

For each child whose taste you've learned or filled in, served or waiting, the plan gives their slice's measure, and each bigger slice with its measure. It ignores patter, and a tie is a win. The other children are unknown. The plan is called fair only when all seven have told you their tastes and are content. If any of that is a guess, it says that they're content if you've guessed right.

The queue points out who's next in the plan, and when that child steps up, the knife starts on their mark. You may still serve anyone, anywhere. The other waiting children then keep their order and the marks that end their slices, except that the last ends at the notch, and a mark that would leave less than a sliver is pushed clockwise just far enough. Slices that return to the stand turn to chalk.

### The slip

After a bow with under five stars, and never before, the playbill names the slip: the first serving that put five stars out of reach. It came with a fib, or it left no way to finish fairly without patter, and the playbill says which, or both. Every fair division counts, ties included.

"Go back to that slice" returns to the interval just before it. Earlier slices keep their patter, and that one and the later ones return to the stand. Your notes stay, and whoever has had their question gets no other. A fib that was taken back no longer counts.

### On a phone

The nameplates grow, and leave out each child's act. A scene leaves out the words of your patter, which open the squabble anyway. The gauges for a guess take a scroll until the child has had their question. On a short screen the queue is one row, without the tastes.

## What the browser keeps

Each cake's evening is kept: the slices and their patter, the notes, who has had their question, a fib that came out, the plan, your guesses, and whether you took your bow. Coming back to that cake by any route carries on from there. It changes no slice, rope, note or billing, and earns no extra question. Your stage name and the sound switch are kept once, for all cakes.

- You come back between scenes, to the latest squabble, or to your billing if you had bowed. Who had stepped up, the knife's place and unserved patter aren't kept.
- If a kept evening can't be read, or couldn't have come from playing that cake, that cake starts afresh, with no notes. Whatever was kept, no note is false and the slices add up to one cake.
- A kept plan that isn't one cake, or doesn't fit the served slices, is rubbed out, and the rest of the evening stands.
- Only the latest plan and guesses are kept, so changing them doesn't make an evening grow. Evenings that were kept before there were plans or guesses open with none.
- If the browser won't keep an evening, the game still plays, and says so between scenes. The evening then lasts until the page is reloaded or closed, and is saved with your next change once there's room.
- Two tabs on one cake share its evening, and each follows the other's moves, chalk and guesses.
- What's saved wins. Once another tab saves that cake, a tab that couldn't save takes up the saved evening, even if it was hidden meanwhile, and drops what it couldn't keep. Emptying the storage isn't a save, and nor are changes that leave the saved evening just as this tab last saw it.
- No tab saves over an evening that it hasn't seen. If you make a change before it has heard of one, the change is dropped, and you're between scenes in the saved evening. Browsers have no lock for this, so two saves within a few milliseconds can still cross.

## The rules that it keeps

The proofs are about the code in site/src/rules. All the rules below share three gaps:
- The proofs say what asking, serving, chalking and cutting again each do. That your click leads to the right one, with the question, cut, patter or mark that you picked, is only tested. That goes for the page, and for `diary.stet`, which passes your moves and chalk on.
- How each taste measures a slice is only tested, and every rule about envy relies on it.
- No proof says what the page draws or says, or that it can't panic or hang.

**The slices add up to exactly one cake** (`carving.stet`). A cake is 35 slivers, and the knife falls between them.
- Proved: there's always a sliver left for each waiting child, and the queue holds each of them once. At the end, each child has one slice, and each sliver is in exactly one slice.
- Proved: a waiting child can have any slice that leaves a sliver for each of the others, and the last child gets all that's left. The knife can reach each of those cuts, and no other.

**Each child has a different biggest** (`evening.stet`).
- Checked as each cake is made, and proved of every cake that passes: no two children share a taste, and none has another's. Olga goes by weight, Pip by cherries and Tuppence by one of the animals. There are always two different tattlers.

**Every cake has an honest division** (`evening.stet`, `envy.stet`).
- Checked as each cake is made: it comes with a division in which each child finds their own slice bigger than any other, with no ties and no patter.
- Proved: no cake comes into play without passing that check, and its honest division leaves no envy, whatever patter goes with it.
- The baker searches for a cake that passes, and if it gives up, you get cake 1 again. That the search succeeds is only tested, and so is cutting its answer with the page's controls. In one run outside the browser, it succeeded for every number up to 999,999.

**Every rope follows from tastes you could have discovered** (`envy.stet`, `hope.stet`, `show.stet`).
- Proved: a child has one rope to each plate that beats their own, by their taste and allowing for patter. They have no other ropes, and patter never causes envy.
- Proved: at most one slice in a night seems unbeatable, and it takes a fib. Every other child has a rope to any plate that's more than twice as big as their own.
- Proved: a served child's ropes are taut. A waiting child's rope is slack just when some slice that they could still be served would match the plate. A rope snaps just when its plate is no longer coveted.
- Proved: you can ask all seven children before the first cut. Asking costs no cake, and nobody else's question.
- Proved: a child answers the question that was just put, and no note is ever false. Only asking for their taste puts it in your notes. Asking for a tattler unmasks a new one until you know both, and never an innocent child.
- Proved: cutting a cake again keeps the cake, its tastes and tattlers, and your notes. The slices, questions and patter start afresh.

**Patter does what the playbill says** (`patter.stet`, `show.stet`).
- Proved: serving records the slice and the patter that it's given, and keeps the earlier ones. Praise, secrets and fibs add just what "How to play" says, and only to the slice that they came with.
- Proved: a fib comes out just when a tattler is served after it. From then on no patter works, whether it came before or after. The tattler goes in your notes, and serving adds nothing else to them.

**The warning beside the knife is true, and keeps secrets** (`forecast.stet`).
- Proved: if you've learned a child's taste or guessed it rightly, the warning names them just when this slice would leave them jealous, or waiting with a taut rope, or at the sixth cut, with a plate and envious of the last slice. Their gauges show what serving will give.
- There's one exception. If a tattler you haven't unmasked is about to repeat a fib, the warning and the gauges count on patter that will fail, and may miss a jealous child. Proved: it then says that this child may repeat your fib, and the trouble that it does name still comes true.
- Proved: the sixth cut's warning foretells the ending for each of the six whose taste you've learned or guessed rightly. One who is named ends the evening jealous, whatever is said next. One who isn't ends it content, unless the last child's patter or a repeated fib weakens their own.
- Proved: it predicts nothing about how a child will feel if their taste is unknown. It takes a wrong guess at its word, so what it says of that child may be false. That it's what a child with that taste would feel is only tested.
- Proved: the warning and the gauges give away no taste or tattler that you haven't learned, nor whether a guess is right.

**The billing is earned** (`billing.stet`).
- Proved: you're a marvel just when nobody covets a plate, and get five stars just when the division is fair without patter and you told no fib. A marvel always has more stars than a riot. You're only called a fibber or a humbug if you fibbed, and a great riot takes three or more jealous children.

**A plan is exactly one cake** (`plan.stet`, `diary.stet`).
- Proved: every plan gives each child one slice of a sliver or more, and ends at the notch. It begins with the slices that you've served, and its next slice can always be served.
- Proved: a new plan, a swap, a moved mark and a slice that wasn't planned each give the plan that "The chalk" describes. Serving as planned, cutting again and going back leave it as it is.
- Proved: chalking changes no slice, rope, note, question or billing, and adds nothing to the list of moves.

**A guess changes nothing else** (`guesses.stet`, `diary.stet`).
- Proved: filling in a taste costs no question and earns none, changes no slice, rope, note, chalk mark or billing, and adds nothing to the list of moves.
- Proved: a child whose taste isn't in your notes can be given any taste, or none, and that changes nobody else's. Once their taste is in your notes, it's the one that counts, and filling in does nothing. No move or chalk changes what you wrote.

**The plan's figures are true, and keep secrets** (`reckoning.stet`).
- Proved: a child has figures just when their taste is in your notes or filled in, and the figures go by that taste. Unless it's a wrong guess, they're what serving the plan would give, leaving patter aside.
- Proved: the plan is called fair just when all seven have told you their tastes and are content. Its count of content, jealous and unknown children is only tested.
- Proved: the figures give away no taste that you haven't learned, nor whether a guess is right.

**The slip is where five stars were lost** (`slip.stet`, `ending.stet`).
- Proved: a finished show has a slip just when it earned under five stars. From just before the slip, there's a way to serve the rest that earns five with any patter but a fib. From just after it, no way of going on does.
- Proved: the slip is blamed on a fib just when it came with one, and on the cut just when no fair division at all begins that way.
- Proved: going back takes a bow and a slip. It leaves the earlier slices and their patter, and your notes and questions as they are.

**An evening is kept** (`diary.stet`). What's kept is your plan, your guesses and the list of your moves, which are made again when you come back.
- Proved: what's kept gives back the same slices, ropes, notes, questions, plan, guesses and bow. Only cutting the cake again gives a child a new question, and that takes a served slice.
- Proved: even if what's kept is damaged, you get either a fresh cake or an evening that could have been played. So no note is false, and the rules about slices and plans hold.

**Also only tested:**
- How slack a slack rope is. `model.tests` plays whole evenings against a plain model of that, the tastes, the ropes and the billing, and checks the warning against it with guesses at random.
- That the page fills in the taste that you picked, and starts the knife on the mark. After each event of a page test, five claims in `game.stet` check that the knife is at a cut that can be served, that chalking is done between scenes, that the billing is this show's, and that the slip and the honest division are hidden until the bow.
- That a double press does just what a single one does, on each child, question, patter and taste, at three screen sizes.
- That no flag hides a topping or another flag, on cakes drawn at random. In one run outside the browser, the banners were clear of the toppings, the plates and each other on every cake up to 999,999.
- That a number always bakes the same cake, for six numbers, and that an evening from before there were plans or guesses opens.
- That the page saves each move, plan and guess under the right cake and reads it back, keeps your name and the sound switch, follows other tabs, and plays on when storage is full. That a tab never saves over what another has saved since is checked against a model, in random orders of events.
- What the page draws and says, including that a child's greeting, answer and motto match their taste, that a complaint quotes the true figures, that a child says when their fib wears thin, and that no fib comes out without a warning beside the patter. That covers the words for the plan, the slip and the verdicts, that a guess is shown as one, that the chalk hides no topping or banner, that the honest division's names hide no topping and are clear of the notch's arrow, and that the next step is in view at 390 by 800.

The sounds and the motion of the animations aren't tested.

A cake's list of moves grows by under 500 bytes each time that it's cut. Timed by hand, a cake that had been cut 1,000 times opened without a noticeable wait, but 11,000 times, which about fills the browser's storage, took over 30 seconds. A plan adds about 110 bytes, however long you chalk, and seven guesses add under 300.

Each slip that you went back to is found again when the cake opens. Most take no time that could be measured. The hardest of the 6,090 possible first slices on cakes 1 to 30 added 0.2 seconds for each time that it was gone back to, in a development build.

## Known limits

- On a phone, a nameplate can cover the end of a slice's label, as in the honest division of cakes 9 and 81.
- A chalked name can lie on the notch's sign or a flag's pole, or be clipped by a banner.
- While chalking, a press within half a sliver of the notch can take the mark on its other side.
- On a phone, a scroll that starts on the slider moves the knife, and a served plate's contents can't be read by touch.
- The plan's sheet doesn't say when storage is full, and an unreadable evening starts afresh without a word.

## The code

All of it is in site/src.

| Where | What |
|-|-|
| rules/ | The game, as plain types and functions with their claims |
| script/ | What everyone says |
| art/ | The cake, the toppings, the flags and the children, and where they stand |
| playbill/ | The sheet on which the scenes are played |
| game.stet | The page's state |
| shelf.stet | Where the browser keeps each cake's moves, plan and guesses |
| presses.stet | The shield that takes the second half of a double press |
| The other files | The poster, its ropes, knife and chalk, and the band |

It uses Stet's look, dialog, menus, tooltips, icons and data table. It leaves out widgets/combobox, since thirteen tastes need no search, widgets/shortcuts, since everything can be done with native controls that already have their keys, and widgets/tabs, since switching to the honest division changes the whole poster and not one panel. The plan leaves out extra/sortable, which slides a row into a gap where the plan swaps two, widgets/range_slider, which has two thumbs where the plan has six marks, and extra/data_table, since it's a strip of buttons and a list of sentences.
