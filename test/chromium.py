"""Plays the built site in Chromium, for what a page test can't do to a browser.

It speaks the DevTools protocol over a pipe, and needs only Python's own library.
"""
import functools
import http.server
import json
import os
import select
import shutil
import subprocess
import tempfile
import threading
import time
import unittest

# Every wait ends as soon as it can, so this only has to suit the slowest machine.
PATIENCE = 60

ARROWS = {"up": "ArrowUp", "right": "ArrowRight"}
FIT_CRATE = ["up"] * 7 + ["right"] * 10 + ["s"] * 2


class QuietHandler(http.server.SimpleHTTPRequestHandler):
    def log_message(self, *_):
        pass


class BrowserTest(unittest.TestCase):
    """Each test has a new browser, with nothing saved."""

    def setUp(self):
        handler = functools.partial(QuietHandler, directory=os.environ["SITE"])
        server = http.server.ThreadingHTTPServer(("127.0.0.1", 0), handler)
        threading.Thread(target=server.serve_forever, daemon=True).start()
        self.addCleanup(server.server_close)
        self.addCleanup(server.shutdown)
        self.browser = Browser(f"http://127.0.0.1:{server.server_port}")
        self.addCleanup(self.browser.close)

    def assert_becomes(self, look, expected):
        deadline = time.monotonic() + PATIENCE
        while (seen := look()) != expected and time.monotonic() < deadline:
            time.sleep(0.1)
        self.assertEqual(seen, expected)


class Browser:
    def __init__(self, origin):
        self.origin = origin
        self.profile = tempfile.mkdtemp()
        self.last_id = 0
        self.unread = b""

        # Chromium takes its commands on descriptor 3, and answers on 4.
        program = os.environ.get("CHROME_PATH") or "chromium"
        flags = ["--headless", "--remote-debugging-pipe", f"--user-data-dir={self.profile}"]
        if os.geteuid() == 0:
            flags.append("--no-sandbox")  # It won't start as root otherwise.
        self.process = subprocess.Popen(
            ["sh", "-c", 'exec "$@" 3<&0 4>&1 </dev/null >/dev/null 2>&1', "sh", program, *flags],
            stdin=subprocess.PIPE,
            stdout=subprocess.PIPE,
            bufsize=0,
        )

    def close(self):
        # It quits when its pipe is closed.
        self.process.communicate(timeout=PATIENCE)
        shutil.rmtree(self.profile, ignore_errors=True)

    def call(self, method, session=None, **params):
        self.last_id += 1
        command = {"id": self.last_id, "method": method, "params": params}
        if session:
            command["sessionId"] = session
        self.process.stdin.write(json.dumps(command).encode() + b"\0")
        while (answer := self.next_message()).get("id") != self.last_id:
            pass
        assert "error" not in answer, f"{method}: {answer}"
        return answer["result"]

    def next_message(self):
        while b"\0" not in self.unread:
            assert select.select([self.process.stdout], [], [], PATIENCE)[0], "Chromium hangs"
            more = self.process.stdout.read(1 << 20)
            assert more, "Chromium has quit"
            self.unread += more
        message, _, self.unread = self.unread.partition(b"\0")
        return json.loads(message)

    def open_game(self, width=1280, height=800):
        target = self.call("Target.createTarget", url="about:blank", newWindow=True)["targetId"]
        session = self.call("Target.attachToTarget", targetId=target, flatten=True)["sessionId"]
        tab = Tab(self, session)
        tab.resize(width, height)
        tab.load()
        return tab


class Tab:
    def __init__(self, browser, session):
        self.browser = browser
        self.session = session

    def call(self, method, **params):
        return self.browser.call(method, self.session, **params)

    def run(self, script):
        answer = self.call(
            "Runtime.evaluate", expression=script, awaitPromise=True, returnByValue=True
        )
        assert "exceptionDetails" not in answer, answer
        return answer["result"].get("value")

    def wait_until(self, script):
        deadline = time.monotonic() + PATIENCE
        while not self.run(f"Boolean({script})"):
            assert time.monotonic() < deadline, f"never true: {script}"
            time.sleep(0.05)

    def settle(self):
        self.run("new Promise(done => requestAnimationFrame(() => requestAnimationFrame(done)))")

    def load(self):
        self.call("Page.navigate", url=self.browser.origin)
        self.wait_until("document.querySelector('.tally')")
        self.settle()

    def resize(self, width, height, **more):
        self.call(
            "Emulation.setDeviceMetricsOverride",
            width=width, height=height, deviceScaleFactor=1, mobile=False, **more,
        )
        self.settle()

    def set_media(self, features):
        listed = [{"name": name, "value": value} for name, value in features.items()]
        self.call("Emulation.setEmulatedMedia", features=listed)

    def texts(self, selector):
        return self.run(f"[...document.querySelectorAll({selector!r})].map(it => it.innerText)")

    def verdict(self):
        return self.texts(".verdict")[0]

    def click(self, label):
        """Waits for the button that has this label, and presses it without moving the pointer."""
        button = f"""[...document.querySelectorAll('button:enabled')]
            .find(it => (it.ariaLabel ?? it.innerText.trim()) == {json.dumps(label)})"""
        self.wait_until(button)
        self.run(f"{button}.click()")

    def press(self, keys):
        for key in keys:
            for kind in ["keyDown", "keyUp"]:
                self.call("Input.dispatchKeyEvent", type=kind, key=ARROWS.get(key, key))

    def feed_by_show_me(self, title):
        self.click(f"Serve {title}")
        self.click("Show me")
        self.wait_until("document.querySelector('.verdict.reporting')")
