import test_tabs { css, role, wait }
import ./helpers { entries, fit_crate, open_game, report, tally, until_report }

with test_tabs

test "a first gulp by hand is a new best, and a screen reader hears the whole report" {
  tab = open_game()
  tab.set_frame_rate(2)
  fit_crate(tab)
  wait(5s)
  expect report(tab)
    == ["Narrowest clearance: 0.5 mm", "New best", "one star", "4.1 mm for two stars"]
  expect tab.texts(role(:status)).has(report(tab).join(" "))
  expect tab.count(css(".standing .earned")) == 1 and tab.count(css(".standing .unearned")) == 2
}

test "Show me earns no stars" {
  tab = open_game()
  tab.set_frame_rate(2)
  tab.click("Show me")
  wait(until_report)
  expect report(tab) == ["Narrowest clearance: 8.2 mm", "No stars yet"]
  expect entries(tab) == ["Tea crate shown 8.2 mm to spare no stars yet"]
  expect tally(tab) == "1 of 12 meals · 0.36 liters · 0 of 36 stars"
}

test "an earlier version's entries are bests, unless they were shown" {
  save =
    `{"contents":[{"meal":"tea_crate","pose":{"up":-100}},{"meal":"quartz","pose":{"up":-464}},`
      + `{"meal":"sea_chest","pose":{"up":-184},"was_shown":true}]}`
  tab = if each(true, false) { open_game(old_save: save) } else { open_game(save) }
  expect tab.texts(css(".best"))
    == ["Best 4.2 mm two stars", "Best 4.4 mm three stars", "no stars yet"]
  expect tab.count(css(".swallowed .earned")) == 5 and tally(tab).ends_with(" 5 of 36 stars")
}
