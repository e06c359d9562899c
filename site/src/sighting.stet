// The belly as a tab last saw it, and what has become of that game since.
//
// To a tab that slept through it, a belly that was cleared and fed again looks just like one that
// was saved over. So each sighting notes a token in storage, which only a clearing takes away.
import page
import ./rules/belly { Belly }

const token_prefix = "token/"

// There's no token if the belly had nothing to lose, or if storage refused one.
pub type Sighting { pub readonly belly: Belly, token: Text? }

pub fn look_and_leave_token(belly: Belly) -> Sighting {
  Sighting { belly, token: if belly.contents.is_empty() { none } else { find_or_leave_token() } }
}

pub type Fate = goes_on | started_over | cleared

// What has become of the game that was sighted, given the belly that's saved now. A Start over
// forgets all that a clearing does, so it's the answer if there are signs of both.
pub fn Sighting.fate(self, now: Belly) -> Fate {
  if now.was_started_over_since(@belly) { return :started_over }
  if @token is some(key) and Storage.get(:local, key) is none { :cleared } else { :goes_on }
}

// A token is a key, and not a value, so two tabs that leave one at the same moment keep both.
fn find_or_leave_token() -> Text? {
  // It can't touch what the player has saved.
  claim before Storage.set(_, written, _) { written.starts_with(token_prefix) }

  if Storage.keys(:local).first_where(key => key.starts_with(token_prefix)) is some(found) {
    return found
  }

  token = token_prefix + page.uuid()
  if Storage.set(:local, token, "") { token } else { none }
}
