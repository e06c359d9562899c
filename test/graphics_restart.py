#!/usr/bin/env python3
"""Every picture comes back by itself when the browser restarts its graphics."""
import sys
import unittest

sys.dont_write_bytecode = True
from chromium import BrowserTest

# Each is read through a copy, since Chromium takes a canvas that's read directly out of its
# graphics process.
PAINT_ON_EACH_CANVAS = """[...document.querySelectorAll('canvas')].map(canvas => {
    const copy = new OffscreenCanvas(canvas.width, canvas.height)
    const pen = copy.getContext('2d', {willReadFrequently: true})
    pen.drawImage(canvas, 0, 0)
    return pen.getImageData(0, 0, copy.width, copy.height).data.reduce((sum, it) => sum + it, 0)
})"""


class GraphicsRestart(BrowserTest):
    def open_still_game(self, width, height):
        tab = self.browser.open_game(width, height)
        tab.set_media({"prefers-reduced-motion": "reduce"})
        return tab

    def pictures_at_rest(self, tab):
        """A figure for each canvas, once the cameras have stopped gliding."""
        tab.run("new Promise(done => setTimeout(done, 2000))")
        tab.settle()
        paint = tab.run(PAINT_ON_EACH_CANVAS)
        self.assertNotIn(0, paint)
        return paint

    def restart_graphics(self, tab):
        tab.run("isRestored = false; addEventListener('contextrestored', () => isRestored = true, true)")
        self.browser.call("Browser.crashGpuProcess")
        tab.wait_until("isRestored")

    def assert_pictures_become(self, tab, expected):
        # A gliding camera never quite arrives, so a picture may differ by a hundredth.
        def unlike():
            pairs = zip(tab.run(PAINT_ON_EACH_CANVAS), expected, strict=True)
            return [at for at, (now, before) in enumerate(pairs) if abs(now - before) > before / 100]

        self.assert_becomes(unlike, [])

    def test_the_menu_the_list_and_the_hint_come_back_and_the_pose_stays(self):
        tab = self.open_still_game(1280, 800)
        tab.feed_by_show_me("Sofa")
        tab.click("Serve Tea crate")
        tab.press(["up"])
        tab.click("Hint")
        before = self.pictures_at_rest(tab)

        # The menu has twelve, and the list, the hint, the stage and the side view have one each.
        self.assertEqual(len(before), 16)
        self.restart_graphics(tab)
        self.assert_pictures_become(tab, before)
        self.assertEqual(tab.verdict(), "7 corners stick out, the worst by 39.2 mm")

    def test_every_canvas_comes_back_each_time_even_one_that_was_hidden(self):
        tab = self.open_still_game(1280, 800)
        tab.feed_by_show_me("Sofa")
        for button in ["Try again", "Hint"]:
            tab.click(button)
        before = self.pictures_at_rest(tab)

        # The page hides some pictures itself, as a report does the menu on a phone.
        for display in ["", "none", ""]:
            tab.run(f"document.body.style.display = '{display}'")
            tab.settle()
            self.restart_graphics(tab)
            tab.run("document.body.style.display = ''")
            self.assert_pictures_become(tab, before)

    def test_a_picture_that_appears_while_the_graphics_are_down_is_painted(self):
        tab = self.open_still_game(1280, 800)
        tab.click("Hint")
        before = self.pictures_at_rest(tab)
        tab.click("Hint")
        tab.run("""addEventListener('contextlost', () => {
            document.querySelector('.hints [aria-pressed]').click()
        }, {capture: true, once: true})""")
        self.restart_graphics(tab)
        self.assert_pictures_become(tab, before)


unittest.main()
