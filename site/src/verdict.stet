// Tells the player how the meal stands, and what came of it.
import ./game
import ./hand
import ./rules/meals { Meal }
import ./rules/score
import ./stars { Stars }
import ./wording

live message = match game.phase {
  :aiming if game.can_swallow => if hand.is_holding { "It fits! Let go." } else { "It fits!" }
  :aiming if game.can_feed => "It fits, with {wording.from_tenths(game.clearance)} to spare"
  :aiming => wording.sticking_out(game.flagged.size, game.overhang)
  :showing => "Like this… Grab it to take over"
  :gulping => "Down it goes…"
  :reporting => "Narrowest clearance: {wording.from_tenths(game.clearance)}"
  :full => "There's nothing left to swallow."
}

pub view Verdict() {
  <div class="outcome" class.helping={game.is_holding_second}>
    <div class="said" class.warned={game.counts_as_shown}>
      <div role="status" aria-busy={hand.is_holding and not game.can_swallow}>
        <p
          class="verdict {game.phase.name}"
          class.stuck={game.phase == :aiming and not game.is_fitting}
        >
          {@message}
        </p>
        if game.phase == :reporting { <Standing/> }
      </div>
      // It's a status of its own, so that a screen reader doesn't repeat it with every move.
      <p class="shown-warning" role="status">
        if game.counts_as_shown { "Counts as shown: no stars unless you Reset." }
      </p>
    </div>
    if game.phase == :reporting {
      <div class="choices">
        <button on.click={game.pick(game.meal)}>"Try again"</button>
        <button class="primary" autofocus on.click={game.serve(game.meal)}>
          if game.eaten.contents.size == Meal.all.size { "Admire the fish" } else { "Next meal" }
        </button>
      </div>
    } else if game.is_holding_second {
      <div class="choices">
        <button
          class="primary"
          disabled={not game.can_feed}
          aria-keyshortcuts="F"
          on.click={game.feed()}
        >
          "Feed"
        </button>
        <button on.click={game.serve(game.meal)}>"Done"</button>
      </div>
    }
  </div>
}

// The part of a report that says where the player now stands with this meal.
view Standing() {
  <p class="standing">
    if game.best is some(best) {
      <b>
        if game.is_new_best { "New best" } else { "Your best is {wording.from_tenths(best)}" }
      </b>
      <Stars count={game.eaten.stars(game.meal)}/>
      if score.next_goal(game.meal, best) is some(goal) {
        <span>"{wording.from_tenths(goal.clearance)} for {wording.stars(goal.stars)}"</span>
      }
    } else {
      <b>"No stars yet"</b>
    }
  </p>
}
