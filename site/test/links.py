#!/usr/bin/env python3
"""Sends matches by link between fresh browsers, with the built site served from a folder.

A page test can't have the browser refuse to copy, ask for a login, or put the page anywhere but the
top of a site.
"""
import base64
import itertools

import chromium
import serving

FOLDER = "/games/parrot"
LOGIN = "guest:tea"

# A browser may refuse when it's asked. A page that's served by plain HTTP has no clipboard, and
# copies by the older command, which may be refused too.
REFUSALS = [
    "navigator.clipboard.writeText = () => Promise.reject(new DOMException('', 'NotAllowedError'))",
    "delete Navigator.prototype.clipboard; document.execCommand = () => false",
]

KETTLE_CODE = "030207000000002b431f4eca4ad8"
DOORBELL_CODE = "080207000000001337133713371337372e5bdb"

# Six rounds of a quiet parrot and a waiting housekeeper, in The Last Biscuit.
LONGEST_CODE = "0c070700000000073707370737073707370737043290da"


class SiteInFolder(serving.Site):
    def do_GET(self):
        self.path = "/" + self.path.lstrip("/")
        if not self.path.startswith(FOLDER + "/"):
            return self.send_error(404)
        self.path = self.path.removeprefix(FOLDER)
        super().do_GET()


class PrivateSite(SiteInFolder):
    def do_GET(self):
        if self.headers["Authorization"] == "Basic " + base64.b64encode(LOGIN.encode()).decode():
            return super().do_GET()
        self.send_response(401)
        self.send_header("WWW-Authenticate", 'Basic realm="parlour"')
        self.end_headers()


def play_to_the_kettle(tab):
    tab.value("""
        const parts = document.querySelector('.marquee select')
        parts.value = 'both'
        parts.dispatchEvent(new Event('change', { bubbles: true }))
    """)
    for key in "3gg1gg2gg":
        tab.press(key)
    expect_the_kettle(tab)


def expect_the_kettle(tab):
    tab.wait_for_text(".turn h2", "Mrs Latch, the kettle will ring again")
    tab.wait_for_text(".clock", "3:45")
    assert tab.value("document.querySelector('.marquee select').value") == "both"


def ask_for_link(tab):
    tab.click(".marquee .scene")
    tab.click(".copy-link button")


def copy_link(tab):
    tab.call("Browser.grantPermissions",
             permissions=["clipboardReadWrite", "clipboardSanitizedWrite"])
    ask_for_link(tab)
    tab.wait_for_text(".copy-link [role=status]", "Copied")
    tab.value("pasted = ''; void navigator.clipboard.readText().then(text => pasted = text)")
    return tab.wait_for("pasted")


def address_bar(tab):
    history = tab.call("Page.getNavigationHistory")
    return history["entries"][history["currentIndex"]]["url"]


def expect_to_open(link, page):
    assert link.startswith(page + "#") and len(link) <= len(page) + 100, link
    with chromium.started() as browser:
        friend = chromium.Tab(browser, link)
        expect_the_kettle(friend)
        assert friend.value("location.href") == page


def copy_by_hand(page, refusal):
    with chromium.started() as browser:
        tab = chromium.Tab(browser, page, refusal)
        tab.call("Emulation.setDeviceMetricsOverride",
                 width=320, height=568, deviceScaleFactor=1, mobile=False)
        play_to_the_kettle(tab)
        ask_for_link(tab)
        link = tab.wait_for("document.querySelector('textarea')?.value")
        assert tab.value("getSelection().toString()") == link, "the link isn't selected"
        assert "Copied" not in tab.value("document.body.innerText")
        assert tab.value("""
            [...document.querySelectorAll('html, dialog, textarea')]
                .every(it => it.scrollWidth <= it.clientWidth)
        """), "the page scrolls sideways"
        box = tab.value("document.querySelector('textarea').getBoundingClientRect().toJSON()")
        assert 0 <= box["left"] and box["right"] <= 320 and box["bottom"] <= 568, box
    expect_to_open(link, page)


def open_and_copy_the_longest(page):
    link = f"{page}#{LONGEST_CODE}"
    with chromium.started() as browser:
        tab = chromium.Tab(browser, page)
        tab.value("window.isSamePage = true")
        tab.visit(link)
        tab.wait_for_text(".verdict", "The housekeeper wins")
        assert tab.value("isSamePage && location.href") == page
        assert copy_link(tab) == link


def open_links_at(tab, page, typed):
    """Only the code leaves the address bar, and only the login is left out of a copy."""
    print("Opening links at", typed)
    tab.visit("about:blank")
    tab.visit(f"{typed}#{KETTLE_CODE}")
    expect_the_kettle(tab)
    assert address_bar(tab) == typed, address_bar(tab)

    tab.value("window.isSamePage = true")
    tab.visit(f"{typed}#{DOORBELL_CODE}")
    tab.wait_for_text(".verdict", "The housekeeper wins")
    tab.wait_for("!!document.querySelector('#read-notices:enabled')")
    assert tab.value("isSamePage") and address_bar(tab) == typed, address_bar(tab)
    assert "went wrong" not in tab.value("document.body.innerText")
    assert copy_link(tab) == f"{page}#{DOORBELL_CODE}"

    tab.visit(f"{typed}#{DOORBELL_CODE[:-1]}")
    tab.wait_for("document.body.innerText.includes(`That link can't be read`)")
    assert address_bar(tab) == typed, address_bar(tab)
    assert "went wrong" not in tab.value("document.body.innerText")


def open_at_any_address(folder):
    """The first link comes to a fresh browser, which then remembers the login for the rest."""
    logins = [f"{LOGIN}@", ""]
    pages = [folder, folder.replace(FOLDER, "/" + FOLDER), folder + "?", folder + "index.html?a@b//"]
    with chromium.started() as browser:
        tab = chromium.Tab(browser)
        for login, page in itertools.product(logins, pages):
            open_links_at(tab, page, typed=page.replace("//", f"//{login}", 1))


def main():
    folder = f"{serving.serve(SiteInFolder)}{FOLDER}/"
    private_folder = f"{serving.serve(PrivateSite)}{FOLDER}/"
    for page, refusal in zip([folder, folder + "index.html?from=a%20friend"], REFUSALS):
        copy_by_hand(page, refusal)
    open_and_copy_the_longest(folder)
    open_at_any_address(private_folder)


main()
