import test_tabs { wait }
import ../steps { Earplugs, open_page, play }

test "a move is heard, unless the sound has been turned off"
    with test_tabs, Loudspeaker = Earplugs {} {
  tab = open_page()
  expect Loudspeaker.play.calls.is_empty()
  play(tab, "doorbell", "Do the doorbell")
  expect Loudspeaker.play.calls[0].args.notes[..2].map(note => note.pitch) == [659.0, 523.0]

  heard = Loudspeaker.play.calls.size
  tab.click("Sound")
  expect Loudspeaker.hush.calls.size == 1
  tab.reload()
  play(tab, "doorbell", "Do the doorbell")
  expect Loudspeaker.play.calls.size == heard
}

test "a round plays through the browser's real audio" with test_tabs {
  set_time_limit(2m)
  tab = open_page()
  tab.click("telephone")
  tab.click("Do the telephone")
  wait(20s)
  expect tab.is_visible("3 rounds until tea")
  tab.click("Take back")
  expect tab.is_visible("4 rounds until tea")
}
