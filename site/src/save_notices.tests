import test_tabs { BrowserTab, css, role, wait }
import ./helpers {
  at_par, bad_save, belly_list, fit_crate, open_game, save_after, saved_text, store_old_save,
  store_save, verdict,
}
import ./rules/meals { Meal }

with test_tabs

fn open_with_bad_save() -> BrowserTab {
  tab = if each(true, false) { open_game(bad_save) } else { open_game(old_save: bad_save) }
  tab.set_frame_rate(2)
  tab
}

// A screen reader announces an alert.
fn has_notice(tab: BrowserTab) -> Bool {
  tab.texts(role(:alert)).any(text => text.starts_with("Your saved belly couldn't be read"))
}

test "a save that can't be read has a notice, until a meal is saved in its place" {
  tab = open_with_bad_save()
  expect has_notice(tab)
    and tab.texts(css(".tally")) == ["0 of 12 meals · 0.00 liters · 0 of 36 stars"]
  fit_crate(tab)
  expect has_notice(tab)
  wait(5s)
  expect verdict(tab) == "Narrowest clearance: 0.5 mm" and not has_notice(tab)
  tab.reload()
  expect belly_list(tab) == ["Tea crate"] and not has_notice(tab)
}

const bad_saves: List<Text> = [
  bad_save,
  "",
  `{"contents":[{"meal":"quartz","po`,
  `{"contents":[{"meal":"quartz","pose":{"up":4000}}]}`,
  `{"contents":[{"meal":"quartz","pose":{"up":-464}},{"meal":"quartz","pose":{"up":-464}}]}`,
  `{"contents":[{"meal":"quartz","pose":{"up":-464}}],"later_bests":[["quartz",{"up":4000}]]}`,
  `{"contents":[],"later_bests":[["quartz",{"up":-464}]]}`,
]

const earliest_save = `{"contents":[{"meal":"quartz","pose":{"up":-464}}]}`

test "there's a notice just when the newest save can't be read, wherever it's kept" {
  set_time_limit(180s)
  tab = open_game()
  expect not has_notice(tab)

  good_saves: List<Text> = [earliest_save, save_after([]), save_after(Meal.all.map(at_par))]
  for save in bad_saves + good_saves {
    places: List<(Text?, Text?)> = [
      (save, none),
      (none, save),
      (save, earliest_save),
      (save, bad_save),
    ]
    for (newer, earlier) in places {
      store_save(tab, newer)
      store_old_save(tab, earlier)
      tab.reload()
      expect has_notice(tab) == bad_saves.has(save)
    }
  }
}

test "the notice follows another tab's saves, and dismissing it doesn't hide the next" {
  tab = open_game(save_after([at_par(:sofa)]))
  store_save(tab, bad_save)

  // A tab that's open keeps the belly that it last read.
  expect has_notice(tab) and belly_list(tab) == ["Sofa"]
  store_save(tab, save_after([at_par(:sofa), at_par(:anchor)]))
  expect not has_notice(tab) and belly_list(tab) == ["Sofa", "Anchor"]

  store_save(tab, bad_save)
  tab.click("Dismiss")
  expect not has_notice(tab) and saved_text(tab) == bad_save
  store_save(tab, save_after([at_par(:sofa), at_par(:anchor)]))
  store_save(tab, bad_save)
  expect has_notice(tab)
}

test "a notice that's dismissed is back after a reload, and the bad save is left as it was" {
  tab = open_game(bad_save)
  tab.click("Dismiss")
  expect not has_notice(tab)
  tab.reload()
  expect has_notice(tab) and saved_text(tab) == bad_save
}

test "the keys still move the meal once the notice is dismissed" {
  tab = open_game(bad_save)
  tab.press_in("Dismiss", "enter")
  fit_crate(tab)
  expect verdict(tab) == "It fits!" and not has_notice(tab)
}

test "the notice stays when the save that would replace the bad one fails" {
  tab = open_with_bad_save()
  tab.set_storage_full(true)
  fit_crate(tab)
  wait(1s)
  expect belly_list(tab) == ["Tea crate"] and has_notice(tab)
}
