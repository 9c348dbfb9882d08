#!/usr/bin/env python3
"""Plays the built site with its worker's script missing, which a page test can't arrange."""
import chromium
import serving

refusals = []


class SiteWithoutWorker(serving.Site):
    def do_GET(self):
        if "worker" not in self.path:
            return super().do_GET()
        refusals.append(self.path)
        self.send_error(404)


def follow_the_prompter(tab):
    tab.press("p")
    tab.wait_for("!!document.querySelector('.whisper')")
    tab.press("g")
    tab.wait_for("!document.querySelector('.whisper')")

    # This skips the acting until the page has answered.
    tab.wait_for("""
        document.querySelector('.skip')?.click()
        !!document.querySelector('.option, .verdict')
    """)


def main():
    page = serving.serve(SiteWithoutWorker) + "/"
    with chromium.started() as browser:
        tab = chromium.Tab(browser, page)
        for _ in range(2):
            follow_the_prompter(tab)
        tab.wait_for_text(".summing-up", "Nobody blundered, and the scene favours the parrot.")

        tab.click(".marquee .scene")
        tab.click(".scenes + div button")  # Make up a scene for the parrot.
        tab.wait_for_text(".clock", "3:35")
    assert refusals, "the page never asked for a worker"


main()
