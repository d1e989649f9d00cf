# Seven Biggest Slices

Cut one lopsided cake for seven jealous circus children, and send them all away certain they won. No two of them agree on what *biggest* means, which is your only hope.

It's a page of HTML and SVG, written in Stet. Stet's pages are experimental, and this one has only been tried in Chromium.

    stet run --watch    # serves it; needs Node 22.15 or later
    stet test           # some tests need Chromium
    stet prove

## How to play

Slices come off clockwise from the notch, and you choose who steps up for each.

1. **Ask one question.** Learn how the child measures a slice, have them flag a spot in their fair share, or unmask one of the night's two tattlers. You can ask, and send them back to wait. Their greeting is a free hint.
2. **Swing the knife.** Drag on the cake, or use the slider. The playbill warns you of trouble, but only from the tastes that you've learned.
3. **Pick your patter.** Praise makes a slice seem a quarter bigger. One secret doubles it, two secrets add half each, and three are worth nothing. These round down. A fib makes a slice unbeatable, but if a tattler is served later they repeat it, and then none of the night's patter works.

A rope runs from each child to every plate that seems bigger than their own. A tie is no cause for envy. A waiting child's plate is empty, so they have ropes too, which are slack until all the remaining cake couldn't match the plate.

Finish with no ropes, and the poster bills you as a marvel. Five stars take a division that needed no patter, and no fib. Afterward you can see the honest division, check every figure, or cut the same cake again with your notes.

A cake's number is in the address, as in `?cake=12`, so you can send it to a friend. Nothing is saved, and a reload starts the cake again.

## The rules that it keeps

**The slices add up to exactly one cake** (`carving.stet`). A cake is 35 slivers, and the knife falls between them.
- Proved: there's always a sliver left for each waiting child. At the end, each child has one slice, and each sliver is in exactly one slice.

**Every cake has an honest division** (`evening.stet`, `envy.stet`).
- Checked as each cake is made: it comes with a carving in which each child finds their own slice bigger than any other, with no patter. The baker searches until the check passes, and falls back on a handmade cake.
- Proved: no cake comes into play without such a carving, and that carving leaves no envy, whatever patter goes with it.
- That the search succeeds is only tested, and so is cutting its answer with the page's controls.

**Every rope follows from tastes you could have discovered** (`envy.stet`, `show.stet`).
- Proved: a rope only runs to a plate that really is bigger by that child's taste, so patter never causes envy. If no patter is working on a child, each such plate has a rope. Unless you've fibbed, a plate that's more than twice as big always has one.
- Proved: each child will answer a question before the first cut, and asking costs no cake and nobody else's question. Asking for a taste puts the true one in your notes, and no note is ever false.

Also proved: a fib comes out just when a tattler is served after it. You're billed as a marvel just when nobody covets a plate, and never get the top billing after a fib or an unfair division. The forecast for a slice names no child as jealous or shortchanged unless you've learned their taste.

**Only tested:** how each taste measures a slice, on which all the proofs about envy rely; just how much each patter adds; how slack a rope is; the forecast's figures; and what the page draws and says, including that a child's words match their taste. The sounds and the motion of the animations aren't tested.

## The code

All of it is in site/src.

| Where | What |
|-|-|
| rules/ | The game, as plain types and functions with their claims |
| script/ | What everyone says |
| art/ | The cake, the toppings and the children, and where they stand |
| playbill/ | The sheet on which the scenes are played |
| game.stet | The page's state |
| The other files | The poster, its ropes and knife, and the band |

It uses Stet's look, dialog, tooltips, icons and data table. It leaves out widgets/shortcuts, since everything can be done with native controls that already have their keys, and widgets/tabs, since switching to the honest division changes the whole poster and not one panel.
