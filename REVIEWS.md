# Reviews

## 2027-01-08, at 2bf393c

One small bug was found. No panic was seen, and no wrong fit, figure or list in ordinary play.

### What was tried

The built page was played in headless Chromium, in real time, with a mouse, keys and emulated touch.

- **The fit.** 1,440 random key moves over all twelve meals, with Feed tried on both sides of the
  lips. Every verdict, and every par, matched a separate model of the geometry.
- **Stopping.** Stop, a press, a finger, the wheel and keys, with and without modifiers. Stopping
  every meal and showing it again, early and in the stored pose. A double click, a press that lasts
  into the gulp, open dialogs, a hidden tab, and Start over during Show me. Six sizes of window.
- **Saving.** Two tabs gulping at the same moment through a whole game. A browser killed just after
  a gulp, and after Start over. Going Back after another tab's Start over. A frozen tab, cleared
  data, full storage, an earlier version's save, and a save cut short.

### Bugs

**1. A tab that was asleep brings back a belly that was cleared, even one that was started over.**

1. In a game that has never been started over, feed the Tea crate by hand in tab A: Up 7 times,
   Right 10 times, S twice. Press Next meal.
2. Let the browser freeze tab A, as it may a background tab. The review used DevTools'
   `Page.setWebLifecycleState`.
3. In tab B, clear the site's data (`Storage.clearDataForOrigin`) and reload. It's the same if you
   press Start over and Empty it first.
4. In tab B, feed the Sofa with Show me, then pick the Tea crate and begin to turn it. The tally is
   "1 of 12 meals · 0.36 liters · 0 of 36 stars".
5. Wake tab A.

*The right answer:* both tabs list only the Sofa, and tab B keeps its crate. README.md says that
clearing the site's data empties the belly, that bests go with it, and that Start over, in any tab,
forgets the bests. That's what happens if tab A stays awake.

*What it did:* both tabs listed the Sofa and the old Tea crate, with "Best 0.5 mm", and the tally was
"2 of 12 meals · 0.72 liters · 1 of 36 stars". Tab B's crate was taken out of the player's hands for
the Wedge of cheese. There was no notice, and the old meal was still there after a reload. It
happened in all three tries, but not when tab A's own game had begun with a Start over.

### For the owner to decide

These follow from choices and limits in README.md. Each was seen, and could hurt a player.

1. **A slip onto Show me costs the meal's stars, and nothing on the stage says so.** The ticket wants
   to help a player who meant to press Hint. But a Stop only 20 ms later, with the crate's worst corner
   gone from 39.6 to 39.4 mm, already marks it as shown. Fitted by hand from there, it gets "No stars
   yet", and is listed as shown until Start over. A double click does the same. Stop's tooltip has
   the warning, but the press of Show me closes the tooltip, and it didn't come back while the
   pointer or the focus stayed there. So only How to play warns of it. Reset clears the mark, and
   throws the player's own turning away too. Should an early Stop leave the meal the player's, or
   should the page say that it's marked?
2. **After one failed save, a tab can stop saving for good.** Fill the storage, feed the crate, free
   the storage, and feed the Sofa in another tab. Dismiss the first tab's notice, and feed the cheese
   there. It's listed, with no new notice, though there's room to save it. A reload has only the
   Sofa. Should each unsaved meal have a notice, or the tab save again once it can?
3. **An unreadable save brings back an earlier version's belly, from before a Start over.** Open a
   save of two meals from the version that kept it in the old place, start over, cut the new save
   short, and reload. The notice shows, and the two meals and their six stars are back. Should the
   game go on from an empty belly then?

## 2027-01-08, a second review, at ac7428d

The code hasn't changed since the review above, so its findings stand, and this one looked elsewhere.
Three small bugs were found. None loses a saved meal or gives a wrong fit, and no panic was seen.

### What was tried

The built page was played in headless Chromium. Touch, the pen, keyboard layouts and high contrast
were emulated through DevTools.

- **Second helpings and bests in three tabs.** About 2,400 random steps, with the clock sped up, and
  with reloads, frozen tabs, going Back and Start over. The tabs agreed, no entry was lost or
  repeated, and no best got smaller.
- **Doing things twice.** Double clicks and taps on Try again, Feed, Done, Next meal, a meal in the
  menu, Start over and Empty it, in four sizes of window.
- **Other input.** The Tab order, Caps Lock, the number pad, other keyboard layouts, a pen, a pinch,
  three fingers, a sideways wheel, and turning the phone during a drag.
- **What's drawn.** Each hint against its stored pose. The red dots of every meal, nudged to its
  limits, at four pixel densities: all were there, and on the stage. High contrast, and a restart of
  the browser's graphics. A first serving, a second helping, a report and the ending in 126 sizes of
  window, from 280×256 to 3440×1400. The only overlap was the ending's picture running a little into
  the menu, in wide windows that were 320 pixels high or less.
- **Other places to run.** Plain HTTP, blocked storage, a slow script, and builds of two earlier
  versions, left open beside this one. With a full belly, 240 second helpings were served and turned
  at 60 frames a second.

### Bugs

**1. The menu goes blank when the browser restarts its graphics, and stays blank.**

1. Open a new game at 390×800.
2. Have the browser restart its graphics process, as it does after a driver's reset. The review used
   DevTools' `Browser.crashGpuProcess`.

*The right answer:* the pictures come back, as the stage and the side view do. The menu has no words,
so its pictures are how a player tells the meals apart.

*What it did:* the menu was twelve empty boxes. They stayed empty through a gulp, Next meal, a resize
and Start over. Only a reload brought them back, and that forgets the player's poses. With a full
belly at 1280×800, the list's pictures and an open hint's picture went blank too. It happened in all
three tries.

**2. In high contrast, the sound button can't be seen while the sound is on.**

1. Turn on forced colors, as a Windows contrast theme does. The review used DevTools'
   `Emulation.setEmulatedMedia`, with `forced-colors: active`.
2. Open a new game, and keep the pointer away from the header.

*The right answer:* the sound button shows beside How to play. The sound starts on, and that button
is the page's only way to turn it off.

*What it did:* only How to play showed. The sound button's icon and border were white on white in the
light theme, and black on black in the dark one. A click on the empty place still worked, and with
the sound off the button showed.

**3. Turning the phone with a finger on the meal throws the meal out of its pose.**

1. In a new game at 390×800, with touch, press Up 7 times and Right 10 times.
2. Put a finger on the middle of the stage, drag 20 pixels right and back, and keep it down. The
   verdict is "1 corner sticks out, by 3.1 mm".
3. Change the window to 800×390, and move the finger one pixel.

*The right answer:* the crate turns by a pixel's worth, or the drag ends. The player hardly moved,
and nothing can undo a move.

*What it did:* the crate jumped to "8 corners stick out, the worst by 46.6 mm". A second helping went
from 5.1 mm to spare to 49.0 mm out in the same way. This was seen only in emulation, and a real
phone may end the touch as it turns.

### For the owner to decide

1. **The letter keys do nothing on a Russian keyboard layout.** The keys in the places of W, A, S, D,
   Q, E and F send ц, ф, ы, в, й, у and а, and none of them moved or fed the meal. No other key
   nudges or spins, so a player without a pointer has to switch layouts. Should those keys go by
   their place when the layout has no Latin letters?
2. **A tab that's still running an early version loses its meals without a word.** Feed the crate in
   a build of a791940, which saves in the old place, and leave it open. Set a new best in this
   version, and then feed the Sofa in the old tab. It's listed there, with no notice, and is gone
   after a reload. A build of b2a8f82 lost the Sofa too, but said that it couldn't save. This matters
   only if a version that saves in the old place was ever published.
3. **The arrow keys don't scroll the belly's list.** At 1280×800, with a full belly and a second
   helping on show, Tab to the list and press Down. The list stays put, and the meal tumbles. Should
   the list have the arrows while it has the focus?
