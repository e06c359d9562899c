import test_tabs { BrowserTab, css, open_tab, role, wait }
import ./helpers { belly_list, fit_crate, verdict }

with test_tabs

const bad_save = `{"contents":[{"meal":"whale"}]}`

// Earlier versions of the page saved in the other area.
fn open_with(save: Str?, earlier_save: Str? = none) -> BrowserTab {
  tab = open_tab("/")
  tab.store(:unsent, "belly", save)
  tab.store(:local, "belly", earlier_save)
  tab.reload()
  tab.set_frame_rate(2)
  tab
}

// A screen reader announces an alert.
fn has_notice(tab: BrowserTab) -> Bool {
  tab.texts(role(:alert)).any(text => text.starts_with("Your saved belly couldn't be read"))
}

test "a save that can't be read has a notice, until a meal is saved in its place" {
  tab = open_with(bad_save)
  expect has_notice(tab) and tab.texts(css(".tally")) == ["0 of 12 meals · 0.00 liters"]
  fit_crate(tab)
  expect has_notice(tab)
  wait(5s)
  expect verdict(tab) == "Narrowest clearance: 0.5 mm" and not has_notice(tab)
  tab.reload()
  expect belly_list(tab) == ["Tea crate"] and not has_notice(tab)
}
