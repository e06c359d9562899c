// Help for a player who's stuck: first a clue and a picture of the stored pose, and then the
// answer.
import browser
import icons { Icon }
import ./game
import ./rules/meals { Meal, stored_pose }
import ./thumbnail

// Each meal arrives with one of these. The first few teach the controls.
table introduction(meal: Meal) -> Str {
  :tea_crate     => "Drag to tumble it, until no corner sticks out past the lips."
  :cheese        => "Close, but off-center? Nudge it sideways."
  :quartz        => "Spin it to line its sides up with the lips."
  :sea_chest     => "The captain won't be needing it."
  :anchor        => "Rich in iron."
  :crushed_crate => "The pressure down here hasn't been kind to it."
  :twisted_wedge => "Thin at both ends, and wide at both ends."
  :sofa          => "It never made it up the stairs, either."
  :fluorite      => "The smallest thing on the menu. How hard can it be?"
  :amethyst      => "It points three ways at once."
  :piano         => "The fish has been working on its scales."
  :great_shard   => "It's longer than the fish. The fish is not concerned."
}

table clue(meal: Meal) -> Str {
  :tea_crate     => "Length doesn't matter. Turn a small end to face you."
  :cheese        => "Aim the point at the throat, and nudge the rind after it."
  :quartz        => "Look straight at one tip, with a flat side on the bottom lip."
  :sea_chest     => "End-on and lid up, it's nearly the shape of the mouth."
  :anchor        => "Look down the shank, with an arm in each corner of the mouth."
  :crushed_crate => "Forget its faces. Sight along its four longest edges."
  :twisted_wedge => "End-on, it's a diamond. Lay the longer blade across."
  :sofa          => "End-on, tip it until the seat and the back make a roof."
  :fluorite      => "Face one of its longer edges, and stand that edge upright."
  :amethyst      => "Aim between the twins, and hide the lone crystal behind the rock."
  :piano         => "Face the keys, with the legs down and the lid tipped a little."
  :great_shard   => "Bring the two tips nearly into line, and point the bend at the side of the mouth."
}

live advice = if game.is_second_helping {
  "Make all the room you can, then press Feed."
} else {
  introduction(game.meal)
}

// This keeps room for the words that aren't showing, so that a hint can't push the stage down.
pub view Advice() {
  <p
    class="advice"
    class.clue={game.has_hint}
    aria-live="polite"
    data-room-for={if game.has_hint { @advice } else { clue(game.meal) }}
  >
    <span>
      if game.has_hint { {clue(game.meal)} } else { {@advice} }
    </span>
  </p>
}

pub view HintPicture() {
  if game.has_hint and game.phase is :aiming | :showing {
    <canvas
      class="hint-picture"
      key={game.meal}
      role="img"
      aria-label="{game.meal.title}, in a pose that fits"
      on.mount={thumbnail.keep_drawn(element, game.meal, stored_pose(game.meal))}
    ></canvas>
  }
}

pub view HintButtons() {
  live is_aiming = game.phase == :aiming
  live is_showing = game.phase == :showing

  <div class="hints">
    <button class="ghost" disabled={not @is_aiming} on.click={game.reset_pose()}>
      <Icon name={icons.undo_2}/>"Reset"
    </button>
    <button
      class="ghost"
      disabled={not @is_aiming}
      aria-pressed={game.has_hint}
      on.click={game.toggle_hint()}
    >
      <Icon name={icons.lightbulb}/>"Hint"
    </button>
    <button
      class="ghost"
      data-tip={
        if @is_showing {
          "It will count as shown, unless you press Reset."
        } else {
          "Feeds this one for you. The list will say so."
        }
      }
      disabled={not (@is_aiming or @is_showing) or game.is_second_helping}
      on.click={if @is_showing { game.stop_showing() } else { game.show_answer() }}
    >
      <Icon name={if @is_showing { icons.circle_stop } else { icons.wand_sparkles }}/>
      <span data-room-for="Show me">
        if @is_showing { "Stop" } else { "Show me" }
      </span>
    </button>
  </div>
}
