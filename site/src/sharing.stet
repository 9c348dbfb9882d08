// Sends a match by a link, and opens one. A link is the page's address, "#" and the match's code.
import browser
import widgets/toasts
import ./game
import ./rules/links { code_for, match_in }
import ./shelf

// How many links have put a match on in this tab.
pub var opened = 0

// It leaves out any login that the page was opened with.
pub fn link() -> Text {
  "{window.location.href.cut('#').0}#{code_for(shelf.current.record)}"
}

// A link that's opened in a tab that's showing the page changes the address, and loads nothing.
task open_links {
  loop {
    // Unlike `location.href`, this has any login, which the browser won't let the page take out.
    if document.url.cut('#') is (page, some(code)) {
      window.history.replace_state(none, "", page)
      open(code)
    }

    await Window.wait_for(["hashchange"])
  }
}

fn open(code: Str) {
  sent = match_in(code) else return complain()
  complain.stop()
  game.receive(sent)
  @opened += 1
}

// The notice has no time limit, since a link is often opened in a tab that's looked at later.
action complain() {
  restart if running

  _ = await toasts.show_with_button("That link can't be read", "OK", kind: :error, duration: 0s)
}
