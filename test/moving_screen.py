#!/usr/bin/env python3
"""A drag doesn't throw the meal when the whole page moves under a pointer that keeps still."""
import sys
import unittest

sys.dont_write_bytecode = True
from chromium import BrowserTest


class MovingScreen(BrowserTest):
    def drag(self, tab, kind, x, y):
        tab.call("Input.dispatchMouseEvent", type=kind, x=x, y=y, button="left", buttons=1)
        tab.settle()

    def begin_drag(self, tab):
        first = tab.verdict()
        self.drag(tab, "mousePressed", 280, 150)
        self.drag(tab, "mouseMoved", 300, 150)
        self.assertNotEqual(tab.verdict(), first)
        return tab.verdict()

    def test_the_phone_is_turned_upside_down(self):
        tab = self.browser.open_game()
        tab.resize(800, 390, screenOrientation={"type": "landscapePrimary", "angle": 90})
        before = self.begin_drag(tab)
        tab.resize(800, 390, screenOrientation={"type": "landscapeSecondary", "angle": 270})
        self.drag(tab, "mouseMoved", 800 - 300, 390 - 150)
        self.assertEqual(tab.verdict(), before)

    def test_the_window_is_moved(self):
        tab = self.browser.open_game()
        screen = {"screenWidth": 2000, "screenHeight": 1200}
        tab.resize(1280, 800, positionX=0, positionY=0, **screen)
        before = self.begin_drag(tab)
        tab.resize(1280, 800, positionX=200, positionY=0, **screen)
        self.drag(tab, "mouseMoved", 300 - 200, 150)
        self.assertEqual(tab.verdict(), before)


unittest.main()
