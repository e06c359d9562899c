// Lets the player pick any meal, and shows the stars of those that have been eaten.
import ./game
import ./rules/meals { Meal }
import ./stars { Stars }
import ./thumbnail { Thumbnail }
import ./wording

pub view Menu() {
  <div class="meals" role="group" aria-label="The menu">
    for meal in Meal.all {
      is_eaten = game.eaten.has(meal)
      is_held = meal == game.meal and game.phase is :aiming | :showing
      stars = game.eaten.stars(meal)
      <button
        class="plain"
        class.eaten={is_eaten}
        aria-label={
          if is_eaten {
            "Serve {meal.title} again, {wording.stars(stars)}"
          } else {
            "Serve {meal.title}"
          }
        }
        aria-pressed={is_held}
        data-tip={meal.title}
        data-tip-side="top"
        on.click={if not is_held { game.pick(meal) }}
      >
        <Thumbnail meal={meal}/>
        if is_eaten { <Stars count={stars}/> }
      </button>
    }
  </div>
}
