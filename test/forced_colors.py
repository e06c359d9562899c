#!/usr/bin/env python3
"""Buttons can be seen with forced colors, as in a high contrast theme."""
import sys
import unittest

sys.dont_write_bytecode = True
from chromium import BrowserTest

# Given a screenshot, this has each button's label and the contrast ratio between its lightest and
# darkest pixels. Those near its edge are left out, so that a border can't pass for its icon or words.
CONTRAST_IN_EACH_BUTTON = """async png => {
    const picture = await createImageBitmap(new Blob([Uint8Array.from(atob(png), it => it.charCodeAt(0))]))
    const pen = new OffscreenCanvas(picture.width, picture.height).getContext('2d')
    pen.drawImage(picture, 0, 0)
    const linear = byte => byte <= 10 ? byte / 3295 : ((byte / 255 + 0.055) / 1.055) ** 2.4
    const buttons = (document.querySelector('dialog[open]') ?? document).querySelectorAll('button')
    return [...buttons].map(button => {
        const box = button.getBoundingClientRect()
        const {data} = pen.getImageData(box.x + 10, box.y + 8, box.width - 20, box.height - 16)
        const lights = []
        for (let at = 0; at < data.length; at += 4) {
            lights.push(0.2126 * linear(data[at]) + 0.7152 * linear(data[at + 1]) + 0.0722 * linear(data[at + 2]))
        }
        const contrast = (Math.max(...lights) + 0.05) / (Math.min(...lights) + 0.05)
        return {label: button.ariaLabel ?? button.innerText, contrast, isDisabled: button.disabled}
    })
}"""


class ForcedColors(BrowserTest):
    def force_colors(self, tab, theme):
        tab.set_media({"forced-colors": "active", "prefers-color-scheme": theme})

    def buttons(self, tab):
        tab.settle()
        tab.run("document.getAnimations().forEach(it => it.finish())")
        png = tab.call("Page.captureScreenshot")["data"]
        return tab.run(f"({CONTRAST_IN_EACH_BUTTON})('{png}')")

    def test_the_sound_buttons_icon_stands_out_on_or_off(self):
        tab = self.browser.open_game()
        for theme in ["light", "dark"]:
            self.force_colors(tab, theme)
            for _ in ["on", "off"]:
                [sound] = [it for it in self.buttons(tab) if it["label"] == "Sound"]
                self.assertGreaterEqual(sound["contrast"], 3)
                tab.click("Sound")

    def assert_every_button_shows(self, tab):
        tab.call("DOM.enable")
        tab.call("CSS.enable")
        root = tab.call("DOM.getDocument")["root"]["nodeId"]
        nodes = tab.call("DOM.querySelectorAll", nodeId=root, selector="button")["nodeIds"]
        for states in [["hover"], []]:
            for node in nodes:
                tab.call("CSS.forcePseudoState", nodeId=node, forcedPseudoClasses=states)
            for theme in ["light", "dark"]:
                self.force_colors(tab, theme)
                buttons = self.buttons(tab)
                self.assertTrue(buttons)

                # WCAG asks for 3, except of a disabled button, which is meant to be faint.
                faint = [it for it in buttons if it["contrast"] < (2 if it["isDisabled"] else 3)]
                self.assertEqual(faint, [], (theme, states))

    def test_every_button_shows_on_every_screen_pressed_or_not(self):
        tab = self.browser.open_game(1280, 1000)
        self.assert_every_button_shows(tab)
        tab.feed_by_show_me("Sofa")
        self.assert_every_button_shows(tab)
        for labels in [
            ["Try again", "Sound", "Spin", "Hint"],
            ["Done", "Nudge", "Start over"],
            ["Cancel", "How to play"],
        ]:
            for label in labels:
                tab.click(label)
            self.assert_every_button_shows(tab)

        # A save that can't be read brings up a notice, which has a button.
        tab.run("localStorage[Object.keys(localStorage).find(key => key.endsWith('belly'))] = '?'")
        tab.load()
        self.assertIn("Dismiss", tab.texts("button"))
        self.assert_every_button_shows(tab)


unittest.main()
