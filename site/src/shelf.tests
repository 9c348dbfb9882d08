import test_tabs
import ./audio/output { Loudspeaker }
import ./steps { Earplugs, open_page, play, tally }

with test_tabs, Loudspeaker = Earplugs {}

test "after a reload the house is where it was left, and a move can be taken back" {
  tab = open_page()
  play(tab, "telephone", "Do the telephone")
  tab.reload()
  expect tally(tab) == ["3:45", "3 rounds until tea", "Mrs Latch has 0 calls"]
  expect tab.is_visible("Parrot, pick a noise")
  tab.click("Take back")
  expect tally(tab) == ["3:40", "4 rounds until tea", "Mrs Latch has 1 call"]
}
