// Shows what a best has earned.
import icons { Icon }
import ./rules/score
import ./wording

pub view Stars(count: score.Stars) {
  <span class="stars">
    for star in 1..=score.most_stars {
      <Icon name={icons.star} class={if star <= count { "earned" } else { "unearned" }}/>
    }
    <span class="sr-only">{wording.stars(count)}</span>
  </span>
}
