# Swallow Something Bigger

A puzzle in a web page. A black swallower has a mouth 104 mm wide, and twelve meals to get through
it, from a tea crate to a crystal that's longer than the fish. Turn each one until its head-on
outline is inside the lips, and let go. It slides in, the belly stretches round it, and you're told
the narrowest clearance. Then have a second helping, and find more room for more stars.

    stet run --watch    # serves the page
    stet test           # runs the tests, for which it needs Chromium
    stet test --scripts # also plays the built page, for which it needs Python 3.10 or later
    stet prove          # proves the claims

It's written in Stet, whose pages are experimental. It has been tried only in Chromium.

## How to play

| To | With a mouse or a finger | Keys |
|-|-|-|
| Tumble | Drag | Arrows |
| Spin | Turn the wheel, or pick Spin and drag around the meal | Q, E |
| Nudge | Drag with Shift or two fingers, or pick Nudge and drag | W, A, S, D |
| Feed a second helping | Press Feed | F |
| Stop Show me | Press Stop, press on the stage, or turn the wheel | Any that moves the meal |

Shift makes a key's step a tenth as large. A red dot marks each corner that sticks out, including
any at the back, and nothing but a dialog or a tooltip ever lies over one. **Hint** gives a clue,
the outline of a pose that fits, and a small picture of the meal in that pose. **Show me** feeds the
meal for you, and the list marks it as shown. Meals can be eaten in any order, and the belly is
saved in the browser until you press **Start over**.

An uneaten meal comes back as you last held it, and goes down if it fits. One that you left during
Show me comes back as it was just before. **Reset** puts the meal on show back to its first pose,
and Start over, in any tab, puts back all twelve. Poses belong to the tab, so a reload forgets them.

### Stopping Show me

Until the gulp begins, you can take over. A press on the stage, the wheel, or a key that moves the
meal stops Show me, and makes its usual move from where the meal has got to. The button reads
**Stop** meanwhile, and stops it without a move. Tumble, Spin, Nudge, F, the sound button and How to
play don't stop it, and nothing stops a gulp. Stopping never makes the meal jump, and Show me moves
it no further unless it's pressed again, when it goes on from the pose on show.

**A meal that you take over counts as shown, until Reset or Start over,** however you turn it, and
even if you try another meal in between. It goes down when it fits, as any first serving does, but
it's listed as shown and sets no best. If you stop Show me before it has moved a meal of your own,
that's still your own. Without this rule, a late Stop would earn three stars for Show me's pose.

Under the verdict, such a meal has the words "Counts as shown: no stars unless you Reset." They stay
through another Show me, and go when the mark comes off, the gulp begins or another meal is served.

### Bests and stars

A meal's **best** is the largest clearance with which you've fed it by hand, the first gulp included.
Show me sets none. Its **par**, shown with its length, is the clearance of its stored pose. A best
earns one star, two from half of par, and three from four fifths of par, and it may beat par. These
figures are compared as they're shown, in tenths of a millimeter, with "under 0.1 mm" as zero. A tie
keeps the earlier best.

Each report gives the best, its stars and the least clearance for the next one. The menu and the
belly's list show each meal's stars, and the tally and the ending show the total, out of 36. "Fitted
by you" counts the meals that have a best.

### Second helpings

Pick an eaten meal from the menu, or press **Try again**, and it's served again. It never goes down
by itself. While it fits, the verdict gives its clearance, and the stage marks the narrowest gap.
**Feed**, or F, sends it down, and **Done** leaves it for the next uneaten meal, or the ending. Hint
works, and Show me is off. The advice is "Make all the room you can, then press Feed." The belly's
list keeps the meal as it first went down, so the count, the liters and "Tightest" don't change.

It comes as you last held it since it last went down. Otherwise, and on Reset, it's in the pose of
its best, or its first pose if it has none. A reload ends a second helping.

### Saving, and other tabs

Bests are saved with the belly, as the gulp begins. Open tabs share them, and the larger wins.
Another tab's feeding doesn't interrupt a second helping. Start over, in any tab, forgets the bests,
and a second helping that's being turned becomes a first serving, in its first pose. In an earlier
version's save, each entry that isn't marked as shown is that meal's best.

Nothing from before a Start over or a clearing of the site's data comes back from another tab, even
one that was asleep, short of the limits below. To tell a clearing from two tabs saving at once, the
page keeps a random token in storage from the first meal on. A tab whose token has gone puts nothing
back.

If the saved belly can't be read, as when it has a best that doesn't fit or a best for an uneaten
meal, the game goes on without it. A notice says so until it's dismissed, or a readable save takes
the bad one's place. Dismissing it doesn't outlast a reload.

### The layout

The meal's title, its advice, the hint's picture and any notice are beside the stage, or above it on
a narrow screen. A phone that's held sideways has the verdict and the buttons beside it too.

### Choices and limits

The brief and its tickets left these open:
- A first serving that fits goes down once it has been let go and has rested for half a second.
- A drag or a held key that began before Show me stops it with its next move. The wheel with Ctrl,
  which is the browser's zoom, and a mouse's other buttons don't stop it.
- A drag ends if the stage moves or changes size, the window is moved, or the screen is turned. The
  meal stays as it is, and the fish still waits for it to be let go.
- A corner that's exactly on a lip is inside. The teeth fold away, and don't count.
- The clearance is the least distance from the outline to a lip, to the nearest tenth of a
  millimeter.
- If another tab eats a meal during its first serving here, or saves its own entry for it, this tab
  serves the next one. If both gulps were by hand, the larger is still the best.
- When a meal first goes down in another tab, or gets a new best there, this tab forgets how it was
  left, unless it's on show as a second helping. A gulp that sets no best isn't heard of elsewhere.
- A report changes from "New best" to "Your best is…" if another tab beats it.
- If another tab starts over, a meal that's being turned here stays on show, in its first pose, and
  Show me is called off. Clearing the site's data empties the belly, but leaves the uneaten meals'
  poses alone. A second helping then becomes a first serving.

It has these limits:
- When a save fails, there's a notice and no more. If another tab then saves, this one plays on by
  itself and saves nothing further, so a reload loses its unsaved meals and bests. A tab that has
  stopped saving gives no further notice.
- If two tabs save at the same moment, the one whose meal or best was saved over puts it back. It
  has to be open for a moment longer to do that.
- Bests go with the belly, if the site's data is cleared or the save can't be read. An earlier
  version of the page that saves, with no tab of this one open, keeps only the first gulps.
- An earlier version's save stands in for an unreadable one, even if it's from before a Start over.
  A tab that's still running such a version may lose its meals, with no notice.
- A Start over or a clearing within a few milliseconds of another tab's gulp may need repeating.
- A clearing may not reach a tab that found the storage full, that finds the next save unreadable,
  or that's still running an earlier version. Its meals may then be saved again, so close it first.
- A tab that sleeps through both a Start over and a clearing learns only of the clearing, so it
  keeps its uneaten meals' poses.
- The letter keys need a keyboard layout with Latin letters.
- The arrows tumble the meal even when the belly's list has the focus. Page Down scrolls the list.

## The rules, and what's proved

Poses and corners are whole numbers, and a corner's head-on position is an exact fraction, so no
rounding decides whether a meal fits.

The proofs are about the rules that the page calls on: the fit, the belly, the stars and the meal on
show. **That each control calls the right rule with the right pose, and that the answer is drawn and
saved, is only tested,** except where a line below says "the page". So to a proof, a move "by hand"
is any move that the page passes on as the player's. The proofs cover calls that return, and those
about the page assume that it runs as Stet's experimental model says.

These are proved:

- **A meal goes down only if its whole outline is inside the mouth.**
  - The belly takes an uneaten meal, or a second helping of an eaten one, exactly when all its
    corners are inside.
  - The page begins a gulp only once the belly has taken the meal on show, in the pose on show. No
    meal is gulped or reported on unless it fits as it's held.
  - The corners that are judged are just those of the faces that are handed over to be painted.
  - A triangle between three points inside the mouth is inside too. We take it as given that such
    triangles cover an outline.
- **The corners to flag are the ones that stick out,** and there's at least one unless the meal fits.
- **Every meal has a stored pose that fits,** by the same test that the belly uses.
- **Each swallowed meal is added to the belly's list exactly once.**
  - It goes on the end, and no meal is listed twice. A refused meal or a second helping adds nothing.
  - When another tab saves over a meal, this tab repairs the belly. The repair puts back the meals
    that this tab had, and adds no other. No gulp or repair drops, changes or reorders an entry.
  - The repair puts nothing back into a game that has another id. That Start over gives it a new
    one, and that there's no repair after a clearing, are only tested.
  - The page saves in only six places: a gulp, a second helping, that repair, Start over, the sound
    button and the token, which is written only under a token's key. It starts over only after a yes.
- **No gulp or repair makes a best smaller,** and a tie keeps the earlier pose.
  - A first gulp that's offered as the player's own is its meal's best, and a shown one sets none.
    That a meal which you fit yourself is offered as your own is only tested.
  - A second helping is the new best just when it's larger, and changes no other meal's.
  - The repair leaves each best at least as large as this tab had it, and makes none up.
- **Every best comes from a pose that fits, and that was fed by hand.** A save that's edited by hand
  can claim any pose that fits.
  - The page offers a pose as the player's own only if it's the one kept for the meal on show, and
    isn't marked as shown.
  - Stopping Show me marks the meal as shown if Show me has moved it. Moving it by hand, or trying
    another meal, leaves the mark on. The mark comes off only when the meal goes back to its first
    pose or its best's.
  - The page offers a meal that's in the player's hands as shown exactly when `counts_as_shown` is
    true, which is the value that turns the warning on. That the words appear is only tested.
  - Show me can't run during a second helping, and a second helping never starts from a marked pose.
- **A meal comes back in the pose that's kept for it,** which a move by hand, Reset or a Stop sets.
  Moving or resetting one meal never changes another's pose.
- **Stopping Show me leaves the meal exactly where it is,** and in the player's hands. Asking for
  Show me doesn't move it either.
- **Once it's stopped, Show me's steps don't move the meal,** and only asking again starts it. That
  stopping also calls off the gulp at the end of Show me is only tested.
- **A best earns one star, two from half of par, and three from four fifths.** The clearance that's
  named for the next star earns it, and a tenth less doesn't. That par is the stored pose's
  clearance is only tested, as is adding up the stars.
- **A clearance is the narrowest gap between any corner and any lip,** measured exactly and then
  rounded. The gap is negative just when the meal doesn't fit.
- **A meal is never squeezed.** A pose only turns it and slides it, and each corner stays exactly as
  far from its middle.
- The search for the next meal gives one that hasn't been eaten, unless they all have.

Two things are checked as the code runs. A block with a corner that's on none of its faces stops the
build, which is when the meals are made. And a save is tested against the belly's rules as it loads.

These are only tested:

- The figure that's written for a clearance, which is compared with a plain model of the geometry.
- That a corner is drawn, in floats, where it's judged to be, and that the facets which face the
  player cover the meal. That's tried for every meal, in generated poses.
- All that's painted or written. Page tests read back the outline and the red dots of every meal, in
  one pose each. They also read the lips, the stretching belly, the list and each figure, and
  compare them with answers worked out separately.
- **That every red dot on the stage can be seen.** No other element overlaps the stage, and no hint
  moves it, in ten sizes of window. What's in sight is tried on five sideways phones, and for a
  second helping and the ending, at 800×390 and 667×375.
- That each meal's ghost is the outer outline of its stored pose, and that its picture is solid just
  where that pose is. The painted ghost and the picture's colors are read back for the amethyst.
- **That a drag moves the meal only by what the pointer did.** Each tool is tried with a turned
  phone, a wider window, a notice and a scroll. Touch and turning are emulated.
- That every picture comes back after the browser restarts its graphics, with no pose lost.
- That the controls hand the right poses to the rules that keep them. That the poses are forgotten
  on a Start over in any tab, and not when another tab only eats some other meal.
- That a drag, the wheel or a key moves a meal on from where Show me was stopped, and that a second
  Show me does too. That Stop and its verdict are in sight, and that neither press moves the stage,
  Reset or Hint, in six sizes of window. The wheel with Ctrl and a mouse's other buttons aren't
  tried.
- That the warning shows just when a meal would go down as shown, in generated play. That it's in
  sight and moves nothing, in twelve sizes of window. It's marked as a status, but no screen reader
  has been tried.
- That a second helping waits for Feed, that its narrowest gap is marked, and that the side view
  shows it once. That a report says "New best" at the right times.
- That every button can be seen with forced colors, light or dark, pressed or not. They're emulated.
- That the stars have words for a screen reader, though none has been tried.
- When the notice of an unreadable save shows. It's marked as an alert, but no screen reader has
  been tried.
- That the belly's skin goes round every meal, in generated orders and poses.
- That each of the places that save changes just what it should, since the proofs don't
  follow a value into the browser's storage. That includes full storage, refusing a bad save, and
  carrying on from an earlier version's. The belly is in the area that outlasts a killed browser,
  though no test kills one.
- Two tabs playing at once, and that the clearance reported is that of the pose on show. A browser
  has no lock on its storage, so a tab puts back any meal or best that another has saved over. That
  it notices the loss is tested, as is that no best is carried past a Start over.
- **That nothing comes back from a tab that slept through a Start over or a clearing,** whether it
  fed its meal, loaded it or had it from an earlier version's save, and whether it hears of the
  change or finds it by feeding. A script freezes a real tab, and makes two save over each other.
- That a meal slides in straight, and that each stored pose has over a millimeter to spare.
- The controls, the wait before a gulp, and that a meal which fits does go down. Show me is played
  for all twelve.
- That sound and reduced motion change nothing that's swallowed or reported, that each note is
  played once and only with the sound on, and that reduced motion holds the fins still.

No test hears how a note sounds.

## The code

- `site/src/rules/` has the mouth, the meals, the fit, the stars, the belly with its bests, the meal
  on show and the kept poses, with no vars or views.
- `site/src/art/` draws on a 2D canvas, in millimeters.
- `site/src/game.stet` has the state of play, and the files beside it have the controls and views.
- `site/src/sighting.stet` tells whether the site's data has been cleared since a tab last looked.
- `site/src/app.stet` has the claims about every handler.
- `test/` has scripts that do to Chromium what a page test can't, such as restarting its graphics.
- `saved/` is Stet's record of what the page saves. A saved pose has to go on fitting, so a change
  to the mouth or to a meal's shape is a change to the saved data.

The page uses Stet's look, icons, dialog, notices, tooltips, shortcuts, extra/gestures and
extra/space. It leaves out extra/data_table, since the belly is a short list in the order of eating,
with nothing to sort or search. It leaves out extra/zoomable, since a drag has to turn the meal, and
toasts, since they float over the page, where they could hide a red dot, and a clearance should stay
beside the mouth until the player moves on.
