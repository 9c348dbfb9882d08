// What "Rules" says.
import test_tabs { css }
import ../audio/output { Loudspeaker }
import ../steps { Earplugs, open_page }

with test_tabs, Loudspeaker = Earplugs {}

test "the rules explain the marks" {
  tab = open_page()
  tab.click("Rules")
  expect tab.texts(css(".clauses p b")) == ["On course", "Blunder", "No hope"]
  expect tab.has_text(css(".clauses"), "A side has the win if it can win against any defence")
}

test "the rules mention links" {
  tab = open_page()
  tab.click("Rules")
  expect tab.is_visible("Links") and tab.has_text(css(".clauses"), "copy a link to this match")
}
