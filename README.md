# Swallow Something Bigger

This is a puzzle in a web page. A deep-sea fish, the black swallower, has a mouth 104 mm wide, and
you have twelve meals to get through it, from a tea crate to a crystal that's longer than the fish.
You turn each meal until its head-on outline is inside the lips. It then slides in and stretches the
belly, and the more room you left, the more stars you earn.

## Run it, and feed a first meal

The game is written in Stet, whose pages are experimental. It has been tried only in Chromium.

    stet run --watch

Open the address that this prints. In a new game, press **Up** 7 times, **Right** 10 times and **S**
twice. The tea crate goes down, and the page says "Narrowest clearance: 0.5 mm".

These commands check the game. The tests need Chromium, and the scripts need Python 3.10 or later.

    stet prove
    stet test --scripts

## The rules

### Moving a meal

| To | With a mouse or a finger | Keys |
|-|-|-|
| Tumble | Drag | Arrows |
| Spin | Turn the wheel, or pick Spin and drag around the meal | Q, E |
| Nudge | Drag with Shift or two fingers, or pick Nudge and drag | W, A, S, D |
| Feed a second helping | Press Feed | F |

Shift makes a key's step a tenth as large. The page ignores a mouse's other buttons, and the wheel
with Ctrl, which is the browser's zoom. A drag ends if the stage moves or changes size, the window
is moved or the screen is turned. The meal then stays as it is, and is held until you let go.

A red dot marks each corner that sticks out, even at the back, and only a dialog or a tooltip ever
lies over one. The title, the advice, the hint's picture and any notice are beside the stage, or
above it on a narrow screen. A sideways phone has the verdict and the buttons beside it too.

A meal fits when no corner sticks out. A corner that's exactly on a lip is inside, and the teeth
don't count. A first serving that fits goes down once it has been let go and has rested for half a
second, and is added to the belly's list.

You can eat the meals in any order. Each comes back as you last held it since it last went down.
Otherwise, and after **Reset**, it's in the pose of its best, or in its first pose if it has none.

### Hint and Show me

**Hint** gives a clue, the outline of a pose that fits, and a small picture of the meal in that
pose. **Show me** feeds the meal for you, from the pose on show. The meal is then listed as shown,
and sets no best. If you leave it during Show me, it comes back as it was just before.

Until the gulp begins, you can take over. The button reads **Stop** meanwhile, and leaves the meal
exactly where it has got to. A press on the stage, the wheel or a key that moves the meal also stops
Show me, and makes its usual move from there. A drag or a held key that began earlier does so with
its next move. Tumble, Spin, Nudge, F, the sound button and How to play don't stop it, and nothing
stops a gulp.

If Show me has moved a meal that you take over, it counts as shown until Reset or Start over, even
if you try another meal in between. Otherwise a late Stop would earn three stars. Under its verdict
are the words "Counts as shown: no stars unless you Reset." They stay through another Show me, and
go when the gulp begins.

### Bests and stars

A meal's **clearance** is the least distance from its outline to a lip. Its **best** is the largest
clearance with which you've fed it by hand, and its **par**, shown with its length, is the clearance
of the hint's pose. A best earns one star, two from half of par, and three from four fifths of par,
and it may beat par. These figures are rounded to the nearest tenth of a millimeter and compared as
they're shown, with "under 0.1 mm" as zero. A tie keeps the earlier best.

Each report gives the best, its stars and the least clearance for the next star. The menu and the
belly's list show each meal's stars, and the tally and the ending show the total, out of 36. In the
ending, "Fitted by you" counts the meals that have a best, and "Tightest" goes by hundredths of a
millimeter.

### Second helpings

Pick an eaten meal from the menu, or press **Try again**, for a second helping. It never goes down
by itself, and its advice is "Make all the room you can, then press Feed." While it fits, the
verdict gives its clearance and the stage marks the narrowest gap. **Feed** sends it down, and
**Done** leaves it for the next uneaten meal or the ending. Hint works, and Show me is off. The list
keeps each meal as it first went down, so the count, the liters and "Tightest" don't change.

### Saving

The belly and its bests are saved in the browser as each gulp begins. Poses belong to the tab, so a
reload forgets them, and ends a second helping. In a save from an earlier version of the page, each
entry that isn't marked as shown is its meal's best.

If the save can't be read, as when it has a best that doesn't fit or a best for an uneaten meal, the
game goes on without it and its bests. A notice says so until a readable save replaces the bad one.
You can dismiss the notice, but a reload brings it back.

### Other tabs, Start over and clearing

Open tabs share one belly, and the larger best wins, even between two first gulps. If two tabs save
at the same moment, the one that was saved over puts its meal or best back.

| When | This tab |
|-|-|
| Another tab eats a meal, or saves its own entry for it | It serves the next meal, if that one was on show as a first serving. |
| Another tab eats a meal, or sets a new best for it | It forgets how that meal was left, unless it's on show as a second helping, which goes on. It doesn't hear of a second helping that sets no best. |
| Another tab beats the best in this tab's report | It changes "New best" to "Your best is…". |
| You press **Start over**, in any tab | It empties the belly, forgets the bests, calls off Show me and puts every meal in its first pose. If the press was in another tab, a meal that's being turned stays on show, as a first serving. |
| The site's data is cleared | It empties the belly and forgets the bests, but keeps the uneaten meals' poses. A second helping becomes a first serving. |

Nothing from before a Start over or a clearing comes back, even from a tab that was asleep. To tell
a clearing from being saved over, the page keeps a random token in storage from the first meal on,
and a tab whose token has gone puts nothing back.

### Limits

- When a save fails, there's one notice. If another tab then saves, this one plays on by itself and
  saves nothing further, with no more notices, so a reload loses its unsaved meals and bests.
- A tab that's saved over has to stay open for a moment to put its meal or best back.
- A Start over or a clearing within a few milliseconds of another tab's gulp may need repeating.
- A clearing may not reach a tab that found the storage full, that finds the next save unreadable,
  or that runs an earlier version. Its meals may then be saved again, so close it first.
- A tab that sleeps through both a Start over and a clearing learns only of the clearing, so it
  keeps its uneaten meals' poses.
- An earlier version's save stands in for an unreadable one, even if it's from before a Start over.
- A tab that still runs an earlier version may lose its meals, with no notice. If it saves while no
  tab of this version is open, it keeps only the first gulps.
- The letter keys need a keyboard layout with Latin letters.
- The arrows tumble the meal even when the belly's list has the focus. Page Down scrolls the list.

## What's proved, and what's only tested

**The rules for the fit, the belly, the stars and the meal on show are proved. That each control
calls the right rule with the right pose, and that the answer is drawn and saved, is only tested.**
So to a proof, a move "by hand" is any that the page passes on as the player's. The proofs cover
calls that return, and assume that the page runs as Stet's experimental model says.

| Topic | This is proved | This is only tested |
|-|-|-|
| The fit | The belly takes an uneaten meal, or a second helping of an eaten one, just when all its corners are inside the mouth. No rounding decides that. | A meal that fits does go down, at the right time, and slides in straight. |
| The gulp | A gulp begins only once the belly has taken the meal on show, in the pose on show. Only a meal that fits is gulped or reported on. | The report is of the pose on show. |
| The outline | The corners that are judged are those of the faces to be painted, and a triangle between points inside the mouth is inside too. We take it as given that such triangles cover an outline. | Each corner is drawn where it's judged to be, and the facets cover the meal. |
| Red dots | The corners to flag are those that stick out, and there's at least one unless the meal fits. | Each dot is drawn, and nothing covers the stage, in seventeen sizes of window. |
| Stored poses | Every meal has a stored pose that fits. | It has over a millimeter to spare, and is the pose of the hint, of Show me and of par. |
| Moving | A pose never squeezes a meal. A meal comes back in the pose that's kept for it, and moving one changes no other. | A drag moves a meal only by what the pointer did, and poses are forgotten at the right times. |
| The list | A swallowed meal is added once, at the end. No gulp or repair drops, changes or reorders an entry. The search for the next meal finds an uneaten one if there is one. | The page shows and saves that list. |
| Clearances | A clearance is the narrowest gap between any corner and any lip, measured exactly and then rounded. The tightest entry is the one with the narrowest gap. | The figures that are written match a plain model of the geometry. |
| Bests | Every best is a pose that fits, and no gulp or repair makes one smaller. A first gulp that isn't shown is a best, and a second helping is one just when it's larger. | A meal that you fit yourself is offered as your own, and "New best" shows at the right times. |
| Stars | A best earns the stars that the rule gives. The clearance that's named for the next star earns it, and a tenth less doesn't. | The stars are added up. |
| Stopping | Stopping Show me leaves the meal where it is, and Show me moves it no further until it's asked again. | Each control stops it or not as the rules say, and its gulp is called off. |
| Shown meals | A meal that's stopped after Show me has moved it is marked, until it's back in its first pose or its best's. No marked pose is offered as your own, and Show me has no part in a second helping. A meal in your hands goes down as shown just when the warning is turned on. | The warning's words appear, are in sight and move nothing. |
| Saving | The page saves only for a gulp, a second helping, a repair, Start over, the sound button and the token. It starts over only after a yes. | Each of those saves what it should. Full storage, bad saves and earlier versions' saves are handled as the rules say. |
| Other tabs | The repair of a belly that was saved over puts back this tab's meals and bests, makes none up, and adds nothing to a game with another id. | A tab notices the loss, Start over gives a new id, and nothing comes back after a Start over or a clearing. |

Two things are checked as the code runs. A meal with a corner that's on none of its faces stops the
build, and a save is checked against the belly's rules as it loads. A save that's edited by hand can
still claim any pose that fits.

All that you see and hear is only tested. The tests read back the pictures and the figures, and try
phones, sound, reduced motion, forced colors and a restart of the browser's graphics. Touch, turning
the screen and forced colors are emulated. The stars, the warning and the notices are marked up for
a screen reader, but none has been tried. No test hears how a note sounds, or kills a browser.

## The code

| Place | What it has |
|-|-|
| `site/src/rules/` | It has the mouth, the meals, the fit, the stars, the belly and the meal on show, with no vars or views. |
| `site/src/game.stet` | It has the state of play. |
| `site/src/save.stet` | It reads and writes the saved belly. |
| `site/src/other_tabs.stet` | It keeps play in step with changes to the saved belly. |
| `site/src/sighting.stet` | It tells whether the game has been started over or cleared since a tab last looked. |
| `site/src/app.stet` | It has the page, and the claims about every handler. The other files beside it have the controls and views. |
| `site/src/art/` | It draws on a 2D canvas, in millimeters. |
| `site/src/*.tests` | These are the page tests, which share the steps in `helpers.tests`. `plain_geometry.tests` is the plain model, which must share no geometry with the game. |
| `test/` | Its scripts do to Chromium what a page test can't, such as freezing a tab. |
| `saved/` | It's Stet's record of what the page saves. A saved pose has to go on fitting, so a change to the mouth or to a meal's shape is a change to the saved data. |

The page uses Stet's look, icons, dialog, notices, tooltips, shortcuts, extra/gestures and
extra/space. It leaves out extra/data_table, since the belly's list has nothing to sort or search,
and extra/zoomable, since a drag has to turn the meal. It leaves out toasts, since they could hide a
red dot, and a clearance should stay beside the mouth until the player moves on.
