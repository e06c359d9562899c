#!/usr/bin/env python3
"""The wheel with Ctrl and a mouse's middle button neither move the meal nor stop Show me."""
import sys
import unittest

sys.dont_write_bytecode = True
from chromium import BrowserTest

FIRST_VERDICT = "8 corners stick out, the worst by 39.6 mm"
CTRL = 2
BUTTON_BITS = {"left": 1, "middle": 4}


def send_mouse(tab, kind, x, **more):
    tab.call("Input.dispatchMouseEvent", type=kind, x=x, y=300, **more)


def turn_wheel(tab, modifiers):
    send_mouse(tab, "mouseWheel", 400, deltaX=0, deltaY=100, modifiers=modifiers)
    tab.settle()


def drag(tab, button):
    send_mouse(tab, "mousePressed", 400, button=button, buttons=BUTTON_BITS[button])
    send_mouse(tab, "mouseMoved", 460, button=button, buttons=BUTTON_BITS[button])
    send_mouse(tab, "mouseReleased", 460, button=button, buttons=0)
    tab.settle()


class IgnoredInput(BrowserTest):
    def test_they_leave_the_meal_and_show_me_alone(self):
        tab = self.browser.open_game()
        turn_wheel(tab, CTRL)
        drag(tab, "middle")
        self.assertEqual(tab.verdict(), FIRST_VERDICT)

        tab.click("Show me")
        turn_wheel(tab, CTRL)
        drag(tab, "middle")
        self.assert_becomes(tab.verdict, "Narrowest clearance: 8.2 mm")
        listed = tab.texts(".swallowed :is(.title, .badge, .clearance)")
        self.assertEqual(listed, ["Tea crate", "shown", "8.2 mm to spare"])

    def test_the_same_steps_move_the_meal_without_ctrl_or_with_the_left_button(self):
        tab = self.browser.open_game()
        for move in [lambda: turn_wheel(tab, 0), lambda: drag(tab, "left")]:
            move()
            self.assert_becomes(lambda: tab.verdict() != FIRST_VERDICT, True)
            tab.click("Reset")
            self.assert_becomes(tab.verdict, FIRST_VERDICT)


unittest.main()
