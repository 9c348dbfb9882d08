#!/usr/bin/env python3
"""Reads the meters from pictures of the built site, as someone who uses high contrast would.

A page test can't turn forced colours on, or look at a picture's pixels.
"""
import json
import re

import chromium
import serving

# Forced colours, and light or dark.
COLOURS = [(forced, scheme) for forced in ("none", "active") for scheme in ("light", "dark")]

SCENES = ["wrong_number", "watched_pot", "vicar", "full_house", "once_bitten", "last_biscuit"]

# For each meter, how far the middle of each dot is in colour from the page just above that dot.
CONTRASTS = """async (picture, meters) => {
    const bytes = Uint8Array.from(atob(picture), it => it.charCodeAt(0))
    const bitmap = await createImageBitmap(new Blob([bytes]))
    const pen = new OffscreenCanvas(bitmap.width, bitmap.height).getContext('2d')
    pen.drawImage(bitmap, 0, 0)
    const colour = (x, y) => [...pen.getImageData(x, y, 1, 1).data]
    return [...document.querySelectorAll(meters)].map(meter => [...meter.querySelectorAll('i')]
        .map(dot => {
            const { x, y, width, height } = dot.getBoundingClientRect()
            const page = colour(x + width / 2, y - 2)
            const middle = colour(x + width / 2, y + height / 2)
            return Math.max(...middle.map((level, i) => Math.abs(level - page[i])))
        }))
}"""


def set_colours(tab, forced, scheme):
    tab.call("Emulation.setEmulatedMedia", features=[
        {"name": "forced-colors", "value": forced},
        {"name": "prefers-color-scheme", "value": scheme},
    ])


def read_meters(tab, meters):
    """How many dots each meter has filled in. None may be in doubt."""
    tab.value("""
        for (const fade of document.getAnimations())
            if (fade.effect.getTiming().iterations < Infinity) fade.finish()
    """)
    picture = tab.call("Page.captureScreenshot")["data"]
    contrasts = tab.call(
        "Runtime.evaluate", expression=f"({CONTRASTS})({picture!r}, {meters!r})",
        awaitPromise=True, returnByValue=True)["result"]["value"]
    assert all(dot < 20 or dot > 100 for dots in contrasts for dot in dots), contrasts
    return [sum(dot > 100 for dot in dots) for dots in contrasts]


def read_the_first_screen(page):
    with chromium.started() as browser:
        tab = chromium.Tab(browser, page)
        for scheme in "light", "dark":
            set_colours(tab, "active", scheme)
            trust = read_meters(tab, ".trust")
            assert trust == [2, 2, 3, 2, 2, 2, 3, 3, 3, 2, 0, 0], (scheme, trust)


def compare_with_labels(tab, part):
    """Reads every meter in this part of the page in all colours, and gives those that mislead."""
    meters = f"{part} [role=img]:has(i)"
    labels = tab.value(f"[...document.querySelectorAll({meters!r})].map(it => it.ariaLabel)")
    numbers = [int(re.search(r"\d", label)[0]) for label in labels]
    assert numbers, f"there's no meter in {part}"
    slips = set()
    for colours in COLOURS:
        set_colours(tab, *colours)
        for label, number, shown in zip(labels, numbers, read_meters(tab, meters), strict=True):
            if shown != number:
                slips.add(f"{label!r} looks like {shown}")
    return slips


def read_every_meter(page):
    won = json.dumps({"by_scene": {scene: i % 4 for i, scene in enumerate(SCENES)}})
    slips = set()
    with chromium.started() as browser:
        tab = chromium.Tab(browser, page, f"localStorage.biscuits = {won!r}")
        for scene in SCENES:
            tab.click(".marquee .scene")
            tab.wait_for("!!document.querySelector('dialog')")
            slips |= compare_with_labels(tab, "dialog")
            tab.click(f".bill.{scene}")

            # The cards hold still once it's the player's turn, if nothing is being pointed at.
            tab.call("Input.dispatchMouseEvent", type="mouseMoved", x=0, y=0)
            tab.wait_for("!document.querySelector('dialog') && !!document.querySelector('.option')")
            slips |= compare_with_labels(tab, "main")
    assert not slips, sorted(slips)


def main():
    page = serving.serve() + "/"
    read_the_first_screen(page)
    read_every_meter(page)


main()
