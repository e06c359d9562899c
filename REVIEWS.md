# Reviews

## 2027-01-08, at 2bf393c

One small bug was found. No panic was seen, and no wrong fit, figure or list in ordinary play.

### What was tried

The built page was played in headless Chromium, in real time, with a mouse, keys and emulated touch.

- **The fit.** 1,440 random key moves over all twelve meals, with Feed tried on both sides of the
  lips. Every verdict, and every par, matched a separate model of the geometry.
- **Stopping.** Stop, a press, a finger, the wheel and keys, with and without modifiers. Stopping
  every meal and showing it again, early and in the stored pose. A double click, a press that lasts
  into the gulp, open dialogs, a hidden tab, and Start over during Show me. Six sizes of window.
- **Saving.** Two tabs gulping at the same moment through a whole game. A browser killed just after
  a gulp, and after Start over. Going Back after another tab's Start over. A frozen tab, cleared
  data, full storage, an earlier version's save, and a save cut short.

### Bugs

**1. A tab that was asleep brings back a belly that was cleared, even one that was started over.**

1. In a game that has never been started over, feed the Tea crate by hand in tab A: Up 7 times,
   Right 10 times, S twice. Press Next meal.
2. Let the browser freeze tab A, as it may a background tab. The review used DevTools'
   `Page.setWebLifecycleState`.
3. In tab B, clear the site's data (`Storage.clearDataForOrigin`) and reload. It's the same if you
   press Start over and Empty it first.
4. In tab B, feed the Sofa with Show me, then pick the Tea crate and begin to turn it. The tally is
   "1 of 12 meals · 0.36 liters · 0 of 36 stars".
5. Wake tab A.

*The right answer:* both tabs list only the Sofa, and tab B keeps its crate. README.md says that
clearing the site's data empties the belly, that bests go with it, and that Start over, in any tab,
forgets the bests. That's what happens if tab A stays awake.

*What it did:* both tabs listed the Sofa and the old Tea crate, with "Best 0.5 mm", and the tally was
"2 of 12 meals · 0.72 liters · 1 of 36 stars". Tab B's crate was taken out of the player's hands for
the Wedge of cheese. There was no notice, and the old meal was still there after a reload. It
happened in all three tries, but not when tab A's own game had begun with a Start over.

### For the owner to decide

These follow from choices and limits in README.md. Each was seen, and could hurt a player.

1. **A slip onto Show me costs the meal's stars, and nothing on the stage says so.** The ticket wants
   to help a player who meant to press Hint. But a Stop only 20 ms later, with the crate's worst corner
   gone from 39.6 to 39.4 mm, already marks it as shown. Fitted by hand from there, it gets "No stars
   yet", and is listed as shown until Start over. A double click does the same. Stop's tooltip has
   the warning, but the press of Show me closes the tooltip, and it didn't come back while the
   pointer or the focus stayed there. So only How to play warns of it. Reset clears the mark, and
   throws the player's own turning away too. Should an early Stop leave the meal the player's, or
   should the page say that it's marked?
2. **After one failed save, a tab can stop saving for good.** Fill the storage, feed the crate, free
   the storage, and feed the Sofa in another tab. Dismiss the first tab's notice, and feed the cheese
   there. It's listed, with no new notice, though there's room to save it. A reload has only the
   Sofa. Should each unsaved meal have a notice, or the tab save again once it can?
3. **An unreadable save brings back an earlier version's belly, from before a Start over.** Open a
   save of two meals from the version that kept it in the old place, start over, cut the new save
   short, and reload. The notice shows, and the two meals and their six stars are back. Should the
   game go on from an empty belly then?
