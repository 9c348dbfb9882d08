// The keyboard's shortcuts.
import test_tabs { css, wait }
import ./audio/output { Loudspeaker }
import ./steps { Earplugs, leave_the_lists, open_page, outlooks }

with test_tabs, Loudspeaker = Earplugs {}

test "a round can be played by keys, and a call too many is refused" {
  tab = open_page()
  tab.type("You play", "Both, with a friend")
  leave_the_lists(tab)
  for key in ["4", "g", "g"] { tab.press(key) }
  tab.click(css(".door-target.cellar_door"))
  for key in ["g", "g", "3", "g", "g", "1"] { tab.press(key) }
  expect tab.texts(css(".option small")) == ["heard at 4", "heard at 3", "heard at 2", "do nothing"]
  expect outlooks(tab)[0] == "Is called back. Stays in the parlour."
  for key in ["g", "g", "3", "g", "g", "1"] { tab.press(key) }
  expect tab.is_disabled("Call Colonel") and tab.is_disabled(css(".turn .primary"))
  expect tab.is_visible("If you do nothing, the dog is alone with the biscuits.")
}

test "the keys do nothing behind the rules" {
  tab = open_page()
  tab.click("Rules")
  expect tab.is_visible("Hearing")
  tab.press("3")
  tab.press("escape")
  expect not tab.is_visible("Hearing") and tab.is_disabled(css(".turn .primary"))
}

test "M turns the sound off, which outlasts a reload, and P asks the prompter" {
  tab = open_page()
  for key in ["m", "p"] { tab.press(key) }
  wait(1s)
  expect tab.attribute("Sound", "aria-pressed") == "false"
  expect tab.attribute("telephone", "aria-pressed") == "true"
  expect tab.is_visible("Psst! This move keeps you on course to win.")
  tab.reload()
  expect tab.attribute("Sound", "aria-pressed") == "false"
  tab.press("m")
  expect tab.attribute("Sound", "aria-pressed") == "true"
}
