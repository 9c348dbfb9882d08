"""Starts Chromium and drives it, for the scripts beside this."""
import contextlib
import json
import os
import shutil
import signal
import subprocess
import tempfile
import time


class Tab:
    """A tab of Chromium's, which is driven by its DevTools protocol."""

    def __init__(self, browser, address=None, first_script=""):
        """Opens the game at this address, or stays blank without one."""
        self.browser, self.unread, self.calls, self.session = browser, b"", 0, {}
        target = self.call("Target.createTarget", url="about:blank")
        self.session = self.call("Target.attachToTarget", flatten=True, **target)
        self.call("Page.enable")
        self.call("Page.addScriptToEvaluateOnNewDocument", source=first_script)
        if address:
            self.visit(address)
            self.wait_for("!!document.querySelector('.option')")

    def call(self, method, **params):
        self.calls += 1
        request = {"id": self.calls, "method": method, "params": params, **self.session}
        self.browser.stdin.write(json.dumps(request).encode() + b"\0")
        self.browser.stdin.flush()
        while True:
            while b"\0" not in self.unread:
                more = self.browser.stdout.read1()
                assert more, "Chromium has ended"
                self.unread += more
            message, self.unread = self.unread.split(b"\0", 1)
            reply = json.loads(message)
            if reply.get("id") == self.calls:
                assert "result" in reply and "exceptionDetails" not in reply["result"], reply
                return reply["result"]

    def visit(self, address):
        self.call("Page.navigate", url=address)

    def value(self, expression):
        reply = self.call("Runtime.evaluate", expression=expression, returnByValue=True)
        return reply["result"].get("value")

    def wait_for(self, expression):
        deadline = time.monotonic() + 30
        while not (found := self.value(expression)):
            assert time.monotonic() < deadline, f"this never became true: {expression}"
            time.sleep(0.02)
        return found

    def wait_for_text(self, selector, text):
        self.wait_for(f"document.querySelector({selector!r})?.innerText == {text!r}")

    def click(self, selector):
        element = f"document.querySelector('{selector}:enabled')"
        box = self.wait_for(f"{element}?.getBoundingClientRect().toJSON()")
        x, y = box["x"] + box["width"] / 2, box["y"] + box["height"] / 2
        for kind in "mousePressed", "mouseReleased":
            self.call("Input.dispatchMouseEvent", type=kind, x=x, y=y, button="left", clickCount=1)

    def press(self, key):
        for kind in "keyDown", "keyUp":
            self.call("Input.dispatchKeyEvent", type=kind, key=key, text=key)


@contextlib.contextmanager
def started():
    """A fresh browser, with nothing kept."""
    program = os.environ.get("CHROME_PATH") or next(
        filter(shutil.which, ["chromium", "chromium-browser", "google-chrome"]), "chromium")
    flags = [
        "--headless", "--remote-debugging-pipe", "--window-size=1400,1000", "--mute-audio",
        "--autoplay-policy=document-user-activation-required", "--disable-background-networking",
    ]
    if os.geteuid() == 0:
        flags.append("--no-sandbox")  # Root can't have one. It opens only this site.

    with tempfile.TemporaryDirectory(ignore_cleanup_errors=True) as profile:
        # Chromium takes its commands on descriptor 3, and replies on 4.
        command = ["sh", "-c", 'exec "$@" 3<&0 4>&1 >&2', "sh", program, *flags]
        browser = subprocess.Popen(
            [*command, f"--user-data-dir={profile}"], start_new_session=True,
            stdin=subprocess.PIPE, stdout=subprocess.PIPE, stderr=subprocess.DEVNULL)
        try:
            yield browser
        finally:
            os.killpg(browser.pid, signal.SIGKILL)
            browser.wait()
