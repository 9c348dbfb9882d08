#!/usr/bin/env python3
"""Plays the built site in Chromium, and records what reaches the loudspeaker.

A page test sees which notes are played, but not what Web Audio makes of them. Times here are
counted in samples, so a busy machine makes this slower and doesn't change what it hears.
"""
import cmath

import chromium
import serving

# This runs before the page, and puts a recorder in front of the real loudspeaker.
WIRETAP = """
window.ear = { samples: [] }
window.AudioContext = class extends AudioContext {
  constructor(...options) {
    super(...options)
    const speaker = this.destination, tap = new GainNode(this)
    Object.defineProperty(this, "destination", { value: tap })
    ear.context = this
    this.audioWorklet.addModule("/recorder.js").then(() => {
      ear.recorder = new AudioWorkletNode(this, "recorder")
      ear.recorder.port.onmessage = ({ data: [frame, block] }) =>
        block.forEach((sample, i) => ear.samples[frame + i] = sample)
      tap.connect(ear.recorder).connect(speaker)
    })
  }
}
"""

RECORDER = b"""
registerProcessor("recorder", class extends AudioWorkletProcessor {
  process([[block]]) {
    this.port.postMessage([currentFrame, block ?? new Float32Array(128)])
    return true
  }
})
"""


class SiteWithRecorder(serving.Site):
    def do_GET(self):
        if self.path != "/recorder.js":
            return super().do_GET()
        self.send_response(200)
        self.send_header("Content-Type", "text/javascript")
        self.end_headers()
        self.wfile.write(RECORDER)


class Listener(chromium.Tab):
    def now(self):
        """The number of the sample that's being played, once the page has started its audio."""
        self.wait_for("ear.samples.length > 0")
        self.rate = self.value("ear.context.sampleRate")
        return round(self.value("ear.context.currentTime") * self.rate)

    def next_sound(self, start):
        return self.wait_for(f"ear.samples.findIndex((sample, i) => i >= {start} && sample) + 1")

    def heard(self, start, after, seconds):
        first = start + round(after * self.rate)
        end = first + round(seconds * self.rate)
        self.wait_for(f"ear.samples.length >= {end}")
        return [sample or 0 for sample in self.value(f"ear.samples.slice({first}, {end})")]


def expect_tone(tab, samples, pitch):
    def strength(hertz):
        turn = 2j * cmath.pi * hertz / tab.rate
        return abs(sum(sample * cmath.exp(turn * i) for i, sample in enumerate(samples)))

    peak = max(map(abs, samples))
    assert 0.2 < peak < 0.7, f"the doorbell peaks at {peak}"
    semitone = 2 ** (1 / 12)
    neighbours = max(strength(pitch / semitone), strength(pitch * semitone))
    assert strength(pitch) > 5 * neighbours, f"the doorbell isn't at {pitch} Hz"


def expect_doorbell(tab, start):
    onset = tab.next_sound(start)
    expect_tone(tab, tab.heard(onset, after=0, seconds=0.3), 659)
    expect_tone(tab, tab.heard(onset, after=0.38, seconds=0.3), 523)


def ring_doorbell(tab):
    tab.click("[aria-label=doorbell]")
    start = tab.now()
    tab.click(".turn .primary")
    return start


def start_again(tab):
    tab.click(".tools button:last-child")
    assert not any(tab.heard(tab.now(), after=0.2, seconds=0.3)), "the old match is still heard"


def play_by_mouse(tab):
    expect_doorbell(tab, ring_doorbell(tab))
    start_again(tab)

    tab.next_sound(ring_doorbell(tab))
    tab.click("[aria-label=Sound]")
    assert not any(tab.heard(tab.now(), after=0.2, seconds=2)), "a muted page is heard"

    start_again(tab)
    tab.click("[aria-label=Sound]")
    expect_doorbell(tab, ring_doorbell(tab))


def play_by_keys(tab):
    tab.press("1")
    start = tab.now()
    tab.press("g")
    expect_doorbell(tab, start)


def play_while_refused(tab):
    """A browser may suspend a page's audio, as for a phone call, until it next chooses to."""
    tab.press("1")
    tab.now()
    tab.value("ear.context.resume = () => Promise.reject(new DOMException('', 'NotAllowedError'))")
    tab.value("void ear.context.suspend()")
    tab.wait_for("ear.context.state == 'suspended'")
    tab.press("g")
    tab.wait_for("document.querySelector('.clock').innerText == '3:45'")

    start = tab.now()
    tab.value("delete ear.context.resume")
    tab.press("1")
    peak = max(map(abs, tab.heard(start, after=0, seconds=2)))
    assert peak < 0.7, f"the sound came back with a peak of {peak}"


def expect_no_clipping(tab):
    peak = tab.value("ear.samples.reduce((peak, sample) => Math.max(peak, Math.abs(sample)), 0)")
    assert peak < 1, f"the loudspeaker was overdriven, to {peak}"


def main():
    page = serving.serve(SiteWithRecorder) + "/"
    for play in play_by_mouse, play_by_keys, play_while_refused:
        with chromium.started() as browser:
            tab = Listener(browser, page, WIRETAP)
            play(tab)
            expect_no_clipping(tab)


main()
