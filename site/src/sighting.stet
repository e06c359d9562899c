// The belly as a tab last saw it, and what has become of that game since.
//
// To a tab that slept through it, a belly that was cleared and fed again looks just like one that
// was saved over. So each sighting notes a token in storage, which only a clearing takes away.
import page
import ./rules/belly { Belly }

const token_prefix = "token/"

// There's no token if the belly had nothing to lose, or if storage refused one.
pub type Sighting { pub readonly belly: Belly, token: Text? }

pub fn look_and_leave_token(belly: Belly) -> Sighting {
  Sighting { belly, token: if belly.contents.is_empty() { none } else { find_or_leave_token() } }
}

// What has become of a game. A tab that slept may find that both have happened.
pub data Fate { was_started_over: Bool, was_cleared: Bool }

pub fn Fate.goes_on(self) -> Bool { not @was_started_over and not @was_cleared }

// `now` is the belly that's saved now.
pub fn Sighting.fate(self, now: Belly) -> Fate {
  Fate {
    was_started_over: now.was_started_over_since(@belly),
    was_cleared: @token is some(key) and Storage.get(:local, key) is none,
  }
}

// A token is a key, and not a value, so two tabs that leave one at the same moment keep both.
fn find_or_leave_token() -> Text? {
  // It can't touch what the player has saved.
  claim before Storage.set(_, written, _) { written.starts_with(token_prefix) }

  if Storage.keys(:local).first_where(key => key.starts_with(token_prefix)) is some(found) {
    return found
  }

  token = token_prefix + page.uuid()
  if Storage.set(:local, token, "") { token } else { none }
}
