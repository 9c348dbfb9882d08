#!/usr/bin/env python3
"""Plays the built site in Chromium, and records what reaches the loudspeaker.

A page test sees which notes are played, but not what Web Audio makes of them. Times here are
counted in samples, so a busy machine makes this slower and doesn't change what it hears.
"""
import cmath
import functools
import http.server
import json
import os
import shutil
import signal
import subprocess
import tempfile
import threading
import time

# This runs before the page, and puts a recorder in front of the real loudspeaker.
WIRETAP = """
window.ear = { samples: [] }
window.AudioContext = class extends AudioContext {
  constructor(...options) {
    super(...options)
    const speaker = this.destination, tap = new GainNode(this)
    Object.defineProperty(this, "destination", { value: tap })
    ear.context = this
    this.audioWorklet.addModule("/recorder.js").then(() => {
      ear.recorder = new AudioWorkletNode(this, "recorder")
      ear.recorder.port.onmessage = ({ data: [frame, block] }) =>
        block.forEach((sample, i) => ear.samples[frame + i] = sample)
      tap.connect(ear.recorder).connect(speaker)
    })
  }
}
"""

RECORDER = b"""
registerProcessor("recorder", class extends AudioWorkletProcessor {
  process([[block]]) {
    this.port.postMessage([currentFrame, block ?? new Float32Array(128)])
    return true
  }
})
"""


class Site(http.server.SimpleHTTPRequestHandler):
    def do_GET(self):
        if self.path != "/recorder.js":
            return super().do_GET()
        self.send_response(200)
        self.send_header("Content-Type", "text/javascript")
        self.end_headers()
        self.wfile.write(RECORDER)

    def log_message(self, *_):
        pass


class Tab:
    """A tab of Chromium's, which is driven by its DevTools protocol."""

    def __init__(self, browser, address):
        self.browser, self.unread, self.calls, self.session = browser, b"", 0, {}
        target = self.call("Target.createTarget", url="about:blank")
        self.session = self.call("Target.attachToTarget", flatten=True, **target)
        self.call("Page.enable")
        self.call("Page.addScriptToEvaluateOnNewDocument", source=WIRETAP)
        self.call("Page.navigate", url=address)
        self.wait_for("!!document.querySelector('.option')")

    def call(self, method, **params):
        self.calls += 1
        request = {"id": self.calls, "method": method, "params": params, **self.session}
        self.browser.stdin.write(json.dumps(request).encode() + b"\0")
        self.browser.stdin.flush()
        while True:
            while b"\0" not in self.unread:
                more = self.browser.stdout.read1()
                assert more, "Chromium has ended"
                self.unread += more
            message, self.unread = self.unread.split(b"\0", 1)
            reply = json.loads(message)
            if reply.get("id") == self.calls:
                assert "result" in reply and "exceptionDetails" not in reply["result"], reply
                return reply["result"]

    def value(self, expression):
        reply = self.call("Runtime.evaluate", expression=expression, returnByValue=True)
        return reply["result"].get("value")

    def wait_for(self, expression):
        deadline = time.monotonic() + 30
        while not (found := self.value(expression)):
            assert time.monotonic() < deadline, f"this never became true: {expression}"
            time.sleep(0.02)
        return found

    def click(self, selector):
        element = f"document.querySelector('{selector}:enabled')"
        box = self.wait_for(f"{element}?.getBoundingClientRect().toJSON()")
        x, y = box["x"] + box["width"] / 2, box["y"] + box["height"] / 2
        for kind in "mousePressed", "mouseReleased":
            self.call("Input.dispatchMouseEvent", type=kind, x=x, y=y, button="left", clickCount=1)

    def press(self, key):
        for kind in "keyDown", "keyUp":
            self.call("Input.dispatchKeyEvent", type=kind, key=key, text=key)

    def now(self):
        """The number of the sample that's being played, once the page has started its audio."""
        self.wait_for("ear.samples.length > 0")
        self.rate = self.value("ear.context.sampleRate")
        return round(self.value("ear.context.currentTime") * self.rate)

    def next_sound(self, start):
        return self.wait_for(f"ear.samples.findIndex((sample, i) => i >= {start} && sample) + 1")

    def heard(self, start, after, seconds):
        first = start + round(after * self.rate)
        end = first + round(seconds * self.rate)
        self.wait_for(f"ear.samples.length >= {end}")
        return [sample or 0 for sample in self.value(f"ear.samples.slice({first}, {end})")]


def expect_tone(tab, samples, pitch):
    def strength(hertz):
        turn = 2j * cmath.pi * hertz / tab.rate
        return abs(sum(sample * cmath.exp(turn * i) for i, sample in enumerate(samples)))

    peak = max(map(abs, samples))
    assert 0.2 < peak < 0.7, f"the doorbell peaks at {peak}"
    semitone = 2 ** (1 / 12)
    neighbours = max(strength(pitch / semitone), strength(pitch * semitone))
    assert strength(pitch) > 5 * neighbours, f"the doorbell isn't at {pitch} Hz"


def expect_doorbell(tab, start):
    onset = tab.next_sound(start)
    expect_tone(tab, tab.heard(onset, after=0, seconds=0.3), 659)
    expect_tone(tab, tab.heard(onset, after=0.38, seconds=0.3), 523)


def ring_doorbell(tab):
    tab.click("[aria-label=doorbell]")
    start = tab.now()
    tab.click(".turn .primary")
    return start


def start_again(tab):
    tab.click(".tools button:last-child")
    assert not any(tab.heard(tab.now(), after=0.2, seconds=0.3)), "the old match is still heard"


def play_by_mouse(tab):
    expect_doorbell(tab, ring_doorbell(tab))
    start_again(tab)

    tab.next_sound(ring_doorbell(tab))
    tab.click("[aria-label=Sound]")
    assert not any(tab.heard(tab.now(), after=0.2, seconds=2)), "a muted page is heard"

    start_again(tab)
    tab.click("[aria-label=Sound]")
    expect_doorbell(tab, ring_doorbell(tab))


def play_by_keys(tab):
    tab.press("1")
    start = tab.now()
    tab.press("g")
    expect_doorbell(tab, start)


def play_while_refused(tab):
    """A browser may suspend a page's audio, as for a phone call, until it next chooses to."""
    tab.press("1")
    tab.now()
    tab.value("ear.context.resume = () => Promise.reject(new DOMException('', 'NotAllowedError'))")
    tab.value("void ear.context.suspend()")
    tab.wait_for("ear.context.state == 'suspended'")
    tab.press("g")
    tab.wait_for("document.querySelector('.clock').innerText == '3:45'")

    start = tab.now()
    tab.value("delete ear.context.resume")
    tab.press("1")
    peak = max(map(abs, tab.heard(start, after=0, seconds=2)))
    assert peak < 0.7, f"the sound came back with a peak of {peak}"


def expect_no_clipping(tab):
    peak = tab.value("ear.samples.reduce((peak, sample) => Math.max(peak, Math.abs(sample)), 0)")
    assert peak < 1, f"the loudspeaker was overdriven, to {peak}"


def in_chromium(address, play):
    program = os.environ.get("CHROME_PATH") or next(
        filter(shutil.which, ["chromium", "chromium-browser", "google-chrome"]), "chromium")
    flags = [
        "--headless", "--remote-debugging-pipe", "--window-size=1400,1000", "--mute-audio",
        "--autoplay-policy=document-user-activation-required", "--disable-background-networking",
    ]
    if os.geteuid() == 0:
        flags.append("--no-sandbox")  # Root can't have one. It opens only this site.

    with tempfile.TemporaryDirectory(ignore_cleanup_errors=True) as profile:
        # Chromium takes its commands on descriptor 3, and replies on 4.
        command = ["sh", "-c", 'exec "$@" 3<&0 4>&1 >&2', "sh", program, *flags]
        browser = subprocess.Popen(
            [*command, f"--user-data-dir={profile}"], start_new_session=True,
            stdin=subprocess.PIPE, stdout=subprocess.PIPE, stderr=subprocess.DEVNULL)
        try:
            tab = Tab(browser, address)
            play(tab)
            expect_no_clipping(tab)
        finally:
            os.killpg(browser.pid, signal.SIGKILL)
            browser.wait()


def main():
    signal.alarm(180)  # Chromium ends by itself when its pipe closes.
    site = functools.partial(Site, directory=os.environ["SITE"])
    server = http.server.ThreadingHTTPServer(("127.0.0.1", 0), site)
    threading.Thread(target=server.serve_forever, daemon=True).start()
    for play in play_by_mouse, play_by_keys, play_while_refused:
        in_chromium(f"http://127.0.0.1:{server.server_port}/", play)


main()
