// The list of what the fish has eaten.
import ./ending
import ./game
import ./rules/meals { Meal }
import ./side_view { SideView }
import ./stars { Stars }
import ./thumbnail { Thumbnail }
import ./wording

pub view BellyPanel() {
  live contents = game.eaten.contents

  <aside aria-label="The belly">
    // The ending has a larger picture of its own.
    if game.phase != :full { <SideView/> }
    <header>
      <h2>"In the belly"</h2>
      <p class="tally">
        "{@contents.size} of {Meal.all.size} meals · {game.eaten.liters().to_fixed(2)} liters"
        " · " <span>{wording.total_stars(game.eaten)}</span>
      </p>
    </header>
    if @contents.is_empty() {
      <p class="muted">
        "Nothing yet. The black swallower lives in the deep sea, where meals are rare, so it "
        "doesn't turn one down just for being bigger than it is."
      </p>
    } else {
      <ol class="swallowed">
        for item in @contents {
          <li>
            <Thumbnail meal={item.meal}/>
            <span class="title">{item.meal.title}</span>
            if item.was_shown { <span class="badge">"shown"</span> }
            <span class="clearance"><b>{wording.clearance_text(item)}</b>" to spare"</span>
            <span class="best">
              if game.eaten.best(item.meal) is some(best) {
                <span>"Best {wording.from_tenths(best)}"</span>
              }
              <Stars count={game.eaten.stars(item.meal)}/>
            </span>
          </li>
        }
      </ol>
      <button
        class={if game.phase == :full { "primary" } else { "ghost" }}
        on.click={ending.ask_to_start_over()}
      >
        "Start over"
      </button>
    }
  </aside>
}
