// Tells the player how the meal stands, and what came of it.
import ./game
import ./hand
import ./rules/meals { Meal }
import ./wording

live message = match game.phase {
  :aiming if game.can_swallow => if hand.is_holding { "It fits! Let go." } else { "It fits!" }
  :aiming => wording.sticking_out(game.flagged.size, game.overhang)
  :showing => "Like this…"
  :gulping => "Down it goes…"
  :reporting =>
    game.just_eaten.map(item => "Narrowest clearance: {wording.clearance(item)}") else ""
  :full => "There's nothing left to swallow."
}

pub view Verdict() {
  <div class="outcome">
    <p
      role="status"
      class="verdict {game.phase.name}"
      class.stuck={game.phase == :aiming and not game.can_swallow}
      aria-busy={hand.is_holding and not game.can_swallow}
    >
      {@message}
    </p>
    if game.phase == :reporting {
      <button class="primary" autofocus on.click={game.serve(game.meal)}>
        if game.eaten.contents.size == Meal.all.size { "Admire the fish" } else { "Next meal" }
      </button>
    }
  </div>
}
