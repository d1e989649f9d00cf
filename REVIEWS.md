# Reviews

## 2027-01-08, at 48d52f5

### What I tried

All of it was on the built page in Chromium, mostly at 1366 by 768 with a mouse and at 390 by 800 by touch.

- 186 evenings played to the bow at random, on 12 cakes from 1 to 999,999, with questions, right and wrong guesses, chalk, fibs, going back, cutting again and reloads. The ropes, the names in the warning, the plan and its figures, and the stars all matched a separate model written from README.md. No proved rule failed.
- The list of tastes by keyboard, on screens down to 320 by 568, and while another tab changed the plan. Double clicks on every taste, the questions, the queue and the plan's two closing buttons.
- The honest division's labels on cakes 1 to 300, at both sizes. None hid a topping, another label or the notch's arrow.
- Storage that's full, blocked or cut short, odd cake numbers and odd stage names.
- The search for the slip, after every first slice of cakes 1 to 1,500. The hardest add about 0.15 seconds in the page.

### Bugs, worst first

None loses a saved evening or gives a wrong billing.

1. **A double click on a question or a taste swings the knife.**
   - Input: on a fresh cake 1 at 1366 by 768, call Pip, and double-click the middle of "What makes a slice the biggest?". Then "Cut and serve". Or at 390 by 800, serve Pip 5, call Olga, open "Fill in a taste", and double-tap "the widest".
   - Right: the knife stays at 5 for Pip, and at 10 for Olga. The player never touched it, and a slice can't be taken back before the bow without starting the cake again. The page's other double clicks that I tried did nothing more than a single one.
   - Seen: Pip's knife jumps to 15 and Olga's to 30, and those slices are served. The warning says "No trouble" both times. A knife that started on a chalk mark leaves it in the same way. It also happens with "Which bit would suit you?" at both sizes, with "most candles" at 1366 by 768, and with "the heaviest" and "Who here repeats everything?" at 390 by 800.

2. **After a fib, the warning can rest on a guess without saying so.**
   - Input: on a fresh cake 1, serve Pip 5 with a fib. Call Olga, put the knife at 7, and fill in "the longest" for her.
   - Right: the warning says that it goes by a guess, as it does with no fib. README.md has "the plan and the warning say when they rest on one".
   - Seen: "Olga may repeat your fib. You know nobody’s taste, so you’re cutting blind." becomes "Olga may repeat your fib. 6 tastes are still a mystery." That reads as if Olga's taste were known and the fib were the only risk. She isn't a tattler, and when served she's jealous, with 109 grams against 200.

3. **On a phone, a nameplate hides a slice's slivers in the honest division.**
   - Input: at 390 by 800, finish cake 9 or cake 81, bow, and press "See the honest division".
   - Right: "Tuppence 5" on cake 9, and "Tuppence 6" on cake 81. README.md promises "each slice's name and slivers".
   - Seen: Cinder's nameplate covers the number and the end of the name, which leaves "Tuppen" or "Tuppenc". Those were the two of the first 300 cakes that lost a number. Cakes 50, 90 and 282 lose the edge of a letter or digit.

4. **A press between the notch and a chalk mark beside it can move a mark on the other side.**
   - Input: on a fresh cake 1 at 1366 by 768, chalk a plan, and move Olga's mark back to 1. Press the cake 0.4 of a sliver clockwise from the notch, at pixel (431, 330), which is about 15 pixels from her mark.
   - Right: that takes hold of Olga's mark, the nearest, and Presto's stays at 30.
   - Seen: Presto's mark jumps from 30 to 34. A press one pixel to the right is fine. Likewise, with the first mark at 5 and the sixth at 34, a press at 34.6, 34.7 or 34.8 sends the first to 1.

### For the owner to decide

README.md names both of these gaps, so I haven't counted them as bugs.

- **Should the plan say when it isn't being kept?** With storage full, I chalked a plan and filled in a taste there, and the plan's sheet gave no warning. It showed only back at the queue. A reload lost both.
- **Should the player be told when a kept evening can't be read?** One that's cut short, or has one guess at a taste that doesn't exist, opens as a fresh cake without a word. Its slices and notes are gone, and the next save writes over it. I only got there by editing storage.

## 2027-01-08, at fcecde8

The code is the same as in the review above, so its four bugs still stand. This one looked elsewhere.

### What I tried

All of it was on the built page in Chromium.

- Whether anything hides a topping, with all seven flags planted on cakes 2 to 120. Whether each of the knife's places and each chalk mark can be pressed on cakes 2 to 150, at 1366 by 768 and 390 by 800. Whether every rope can be seen.
- Two tabs serving at the same instant, a tab brought back by Back after the other had played on, and storage that fills and then has room again. Back and Forward during a scene and with the figures open.
- Double clicks on the buttons that serve, bow, go back, cut again and change cakes. None did harm, though "Send for another" goes on two cakes. A held Enter, a drag let go over "Cut and serve", and pressing + as the warning grows.
- Tabbing through every sheet at six sizes. A phone on its side, a tablet, dark mode, forced colors and reduced motion. The serving animation in stills, and that notes are played only while the sound is on. I didn't listen to them.
- Baking 2,000 cakes in the page, from 2 to 999,999. The slowest took 0.06 seconds, and none fell back on cake 1.

No proved rule failed.

### Bugs, worst first

1. **A tab that once found storage full wipes out what another tab has saved since.** It's rare, since storage has to fill and then have room again.
   - Input: open a fresh cake 1 in tabs A and B, and fill the site's storage with other keys. In A, ask Pip's taste and press "Not yet". A says that it won't keep the evening. Remove one of the other keys. In B, ask Olga's taste, serve Pip 5, Lofty 9, Olga 15, Presto 19, Tuppence 23, Cinder 27 and Mimi 35, and bow. A reload of B keeps its five stars. In A, press "Chalk a plan".
   - Right: B's saved evening survives. README.md says that two tabs on one cake follow each other's moves, and that chalking changes no slice, note or billing. A's warning put only A's own unsaved question at risk.
   - Seen: A follows none of B's moves, and its chalk sends B back to a whole cake without a word. The seven slices, the five stars and Olga's note are gone, and a reload doesn't bring them back.

2. **A flag can hide a topping, even the one that its child counts.**
   - Input: on a fresh cake 19, at 1366 by 768 or 390 by 800, call Pip and ask "Which bit would suit you?". Count the cherries. Or on cake 2, where Presto counts stars, ask Presto the same.
   - Right: all 13 cherries, or all 9 stars, can still be seen. Counting them is how a player chooses a cut, and the chalk and the honest division take care to hide none.
   - Seen: Pip's flag wholly covers a cherry, so the cake shows 12. Presto's covers all but a speck of a star, so it shows 8. The flag is still there after cutting the cake again and reloading. With all seven flags planted, one covers over four fifths of some topping on 41 of cakes 2 to 120. The figures beside the knife and in the plan do count what's hidden.

### For the owner to decide

- **Should the warning say "No trouble" when a riot is certain?** On cake 1, ask all seven tastes, and serve Pip 5, Lofty 9, Olga 15, Presto 19 and Tuppence 23 with praise. With Cinder's knife at 24, it says "No trouble, going by your notes." But Mimi must then get the other 4 candles to Cinder's 1, and it ends in a riot with two stars. It says the same of giving Tuppence the first 5 slivers, which have no elephant. That's within README.md's rule, since the warning goes by this slice alone.
- **Should a scroll that starts on the slider move the knife?** At 390 by 800, fill in "most cherries" for Pip, and swipe up from the right of the slider to reach the gauges. The sheet scrolls, and the knife jumps from 5 to 24. A plain slider does the same in Chromium, so I haven't counted it as a bug.
- **Should a plate's contents be readable by touch?** With a mouse, resting on a served child lists what's on their plate. At 390 by 800, neither a tap nor a long press does, and the slice is drawn too small to count its toppings easily.
