// These measure the picture as Chromium draws it.
import test_tabs { becomes_true, css, wait }
import ../audio/output { Loudspeaker }
import ../steps { Earplugs, open_page }

with test_tabs, Loudspeaker = Earplugs {}

test "the Colonel's words go with him to the study" {
  set_time_limit(2m)
  tab = open_page()
  tab.type("You play", "Both, with a friend")
  for label in ["telephone", "Do the telephone", "Skip", "Do nothing", "Get on with the washing"] {
    tab.click(label)
  }

  expect becomes_true(20s, () => tab.is_visible("Colonel Bourbon marches to the study."))
  start = tab.bounding_box(css(".bubble"))
  wait(1400ms)
  expect tab.count(css(".colonel .walking")) == 1
  later = tab.bounding_box(css(".bubble"))
  expect later.x > start.x and later.y < start.y
}
