# Swallow Something Bigger

A puzzle in a web page. A black swallower has a mouth 104 mm wide, and twelve meals to get through
it, from a tea crate to a crystal that's longer than the fish. Turn each one until its head-on
outline is inside the lips, and let go. It slides in, the belly stretches round it, and you're told
the narrowest clearance.

    stet run --watch    # serves the page
    stet test           # runs the tests, for which it needs Chromium
    stet prove          # proves the claims

It's written in Stet, whose pages are experimental. It has been tried only in Chromium.

## How to play

| To | With a mouse or a finger | Keys |
|-|-|-|
| Tumble | Drag | Arrows |
| Spin | Turn the wheel, or pick Spin and drag around the meal | Q, E |
| Nudge | Drag with Shift or two fingers, or pick Nudge and drag | W, A, S, D |

Shift makes a key's step a tenth as large. A red dot marks each corner that sticks out, including
any at the back. **Hint** gives a clue and a ghost of a pose that fits. **Show me** feeds the meal
for you, and the list marks it as shown. Meals can be eaten in any order, and the belly is saved in
the browser until you press **Start over**.

The brief left these open:
- A meal that fits goes down once it has been let go and has rested for half a second.
- A corner that's exactly on a lip is inside. The teeth fold away, and don't count.
- The clearance is the least distance from the outline to a lip, shown to a tenth of a millimeter.

## The rules, and what's proved

Poses and corners are whole numbers, and a corner's head-on position is an exact fraction, so no
rounding decides whether a meal fits. These are proved, for calls that return:

- **A meal goes down only if its whole outline is inside the mouth.** The belly takes a meal exactly
  when all its corners are inside and it hasn't been eaten. Any triangle between three points inside
  the mouth is inside too. That such triangles cover an outline is geometry that we take as given.
- **The corners to flag are the ones that stick out,** and there's at least one unless the meal fits.
- **Every meal has a stored pose that fits.**
- **Each swallowed meal is added to the belly's list exactly once.** Swallowing adds it to the end,
  a refusal changes nothing, and no belly lists a meal twice.
- The clearance is the smallest of the gaps between any corner and any lip, and is negative just
  when the meal doesn't fit.
- Turning a meal keeps each corner exactly as far from its middle.
- The search for the next meal gives one that hasn't been eaten, unless they all have.
- Start over empties the belly only after a yes.

These are only tested:

- That a pose puts a corner in the right place, and that one gap has the right size. The proofs
  above rely on both.
- All that's drawn or written: the outline, the lips, the red dots, the stretching belly, the list
  and each figure. Page tests read these back, and compare them with answers worked out separately.
- That a meal slides in straight, and that each stored pose has over a millimeter to spare.
- The controls, the wait before a gulp, and two tabs playing at once.
- Saving, and that a save which breaks a rule isn't loaded.

The sounds, and holding the scenery still for reduced motion, have no tests.

## The code

- `site/src/rules/` has the mouth, the meals, the fit and the belly, with no vars or views.
- `site/src/art/` draws on a 2D canvas, in millimeters.
- `site/src/game.stet` has the state of play, and the files beside it have the controls and views.
- `saved/` is Stet's record of what the page saves. A saved pose has to go on fitting, so a change
  to the mouth or to a meal's shape is a change to the saved data.

The page uses Stet's look, icons, dialog, tooltips, shortcuts, extra/gestures and extra/space. It
leaves out extra/data_table, since the belly is a short list in the order of eating, with nothing to
sort or search. It leaves out extra/zoomable, since a drag has to turn the meal, and toasts, since a
clearance should stay beside the mouth until the player moves on.
