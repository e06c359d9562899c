// Lets the player pick any meal that hasn't been eaten.
import ./game
import ./rules/meals { Meal }
import ./thumbnail { Thumbnail }

pub view Menu() {
  <div class="meals" role="group" aria-label="The menu">
    for meal in Meal.all {
      is_eaten = game.eaten.has(meal)
      <button
        class="plain"
        class.eaten={is_eaten}
        aria-label="Serve {meal.title}"
        aria-pressed={meal == game.meal and not is_eaten}
        data-tip={meal.title}
        data-tip-side="top"
        disabled={is_eaten}
        on.click={if meal != game.meal { game.serve(meal) }}
      >
        <Thumbnail meal={meal}/>
      </button>
    }
  </div>
}
