#!/usr/bin/env python3
"""A tab puts back a meal that another has saved over, but never one that was cleared."""
import sys
import unittest

sys.dont_write_bytecode = True
from chromium import FIT_CRATE, BrowserTest

# Holds up a tab's first write, so that another tab has time to read what's about to be replaced.
STALL_FIRST_WRITE = """{
    const write = Storage.prototype.setItem
    Storage.prototype.setItem = function (...args) {
        Storage.prototype.setItem = write
        for (const end = Date.now() + 1500; Date.now() < end;);
        write.apply(this, args)
    }
}"""


def listed(tab):
    return sorted(tab.texts(".swallowed .title"))


class SleepingTab(BrowserTest):
    def clear_while_another_tab_sleeps(self, starts_over):
        sleeper = self.browser.open_game()
        sleeper.press(FIT_CRATE)
        sleeper.click("Next meal")
        sleeper.call("Page.setWebLifecycleState", state="frozen")

        other = self.browser.open_game()
        if starts_over:
            other.click("Start over")
            other.click("Empty it")
            self.assert_becomes(lambda: listed(other), [])
        other.call("Storage.clearDataForOrigin", origin=self.browser.origin, storageTypes="all")
        other.load()
        other.feed_by_show_me("Sofa")
        other.click("Serve Tea crate")
        other.press(["up"])

        sleeper.call("Page.setWebLifecycleState", state="active")
        self.assert_becomes(lambda: "Sofa" in listed(sleeper), True)
        other.run("new Promise(done => setTimeout(done, 1000))")
        for tab in [sleeper, other]:
            self.assertEqual(listed(tab), ["Sofa"])
            self.assertEqual(tab.texts(".tally"), ["1 of 12 meals · 0.36 liters · 0 of 36 stars"])
        self.assertEqual(other.verdict(), "7 corners stick out, the worst by 39.2 mm")
        other.load()
        self.assertEqual(listed(other), ["Sofa"])

    def test_a_cleared_meal_stays_gone(self):
        self.clear_while_another_tab_sleeps(starts_over=False)

    def test_a_meal_stays_gone_after_a_start_over_and_a_clearing(self):
        self.clear_while_another_tab_sleeps(starts_over=True)

    def test_two_tabs_that_begin_a_game_at_the_same_moment_keep_both_meals(self):
        tabs = [self.browser.open_game(), self.browser.open_game()]
        tabs[1].click("Serve Sofa")
        for tab in tabs:
            tab.run(STALL_FIRST_WRITE)
        for tab in tabs:
            tab.click("Show me")
        for tab in tabs:
            self.assert_becomes(lambda: listed(tab), ["Sofa", "Tea crate"])
        tabs[0].load()
        self.assertEqual(listed(tabs[0]), ["Sofa", "Tea crate"])


unittest.main()
