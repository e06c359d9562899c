// The belly as it's saved in the browser, where every tab shares it.
//
// Reading the save again or changing it may find that another tab has changed it first. Then
// `other_tabs.catch_up` runs before the call returns.
import page
import storage
import ./other_tabs { catch_up }
import ./rules/belly { Belly, Outcome, Swallowed }
import ./rules/meals { Meal }
import ./rules/pose { Pose }
import ./sighting { Fate }

// Earlier versions of the page saved here. It's only read, and stands in until the first save.
live old_save = storage.slot("belly", Belly(), on.outside_change: catch_up())

// Only this area outlasts a browser that's killed.
live saved = storage.slot("belly", @old_save.value, area: :unsent, on.outside_change: catch_up())

pub live eaten = @saved.value

// This is false before the first save, and after the site's data has been cleared.
pub live exists = @saved.found is not none

// Whether the old save has been replaced. A slot's `found` also holds what it has failed to save.
var has_new_save = @exists

pub live is_unreadable = @saved.is_unreadable or (@old_save.is_unreadable and not @has_new_save)

task watch_for_new_save {
  run while not @saved.has_failed
  restart on @saved.found

  @has_new_save = @exists
}

// A tab hears of the two saves one at a time, and of neither while it sleeps. A stale one could
// bring back a belly that has been cleared, so call this before relying on them.
pub fn read_again() {
  @old_save.read_again()
  @saved.read_again()
}

// Returns whether the belly took the meal.
pub fn add_meal(item: Swallowed) -> Bool {
  claim if result { item.meal.fits(item.pose) }

  @saved.change(it => it.swallow(item))
}

// `fate` is that of the game in which the helping was served, which has to be going on.
pub fn add_second_helping(meal: Meal, held: Pose, fate: Fate) -> Outcome {
  claim if result != :refused { meal.fits(held) }

  // `change` saves even a belly that it leaves alone, and a cleared one has to stay unsaved.
  if fate.was_cleared { return :refused }
  @saved.change(it => {
    if fate.was_started_over { Outcome.refused } else { it.swallow_again(meal, held) }
  })
}

pub fn put_back_meals_and_bests(earlier: Belly) { @saved.change(it => it.recover(earlier)) }

pub fn begin_new_feast() { @saved.set(Belly(feast_id: page.uuid())) }
