import test_tabs { BrowserTab, becomes_true, css, wait }
import ./audio/output { Loudspeaker }
import ./rules/household { Side }
import ./steps { Earplugs, open_page, outlooks, play, tally, wait_for_the_critic, win_first_scene }

with test_tabs, Loudspeaker = Earplugs {}

test "a round is acted out, and the cards don't run ahead of it" {
  tab = open_page()
  tab.type("You play", "Both, with a friend")
  tab.click("telephone")
  tab.click("Do the telephone")
  expect tab.texts(css(".bubble")) == ["Brring-brring!"]
    and tab.count(css(".telephone.ringing")) == 1
  tab.click("Skip")
  tab.type("Door to shut", "The study hatch")
  tab.click("Shut the study hatch")
  expect becomes_true(10s, () => tab.is_visible("They want me back. I knew it!"))
  expect tab.count(css(".colonel .telephone .full")) == 3 and tab.count(css(".door.shut")) == 1
  expect becomes_true(10s, () => tab.is_visible("Who is a pretty boy, sir?"))
  expect tab.count(css(".colonel .telephone .full")) == 2 and tab.count(css(".door.shut")) == 0
  expect tab.count(css(".tin.raided")) == 0
  tab.click("Skip")
  expect tab.count(css(".tin.raided")) == 1 and tab.count(css(".bubble")) == 0
}

test "taking back in the middle of a walk puts everyone back" {
  tab = open_page()
  before = outlooks(tab)
  tab.click("telephone")
  tab.click("Do the telephone")
  expect becomes_true(20s, () => tab.count(css(".walking")) == 1)
  tab.click("Take back")
  wait(20s)
  expect outlooks(tab) == before and tally(tab)[2] == "Mrs Latch has 1 call"
  expect tab.count(css(".walking")) == 0
}

test "the farce replays the match from its opening, and can be paused, wound on and saved" {
  set_time_limit(2m)
  tab = open_page()
  tab.type("You play", "Both, with a friend")
  for label in [
    "telephone",
    "Do the telephone",
    "Skip",
    "Do nothing",
    "Get on with the washing",
    "Skip",
  ] {
    tab.click(label)
  }

  tab.click("Watch the farce")
  wait_for_the_critic(tab)
  tab.click("Pause")
  wait(10s)
  expect tab.texts(css(".caption")) == ["The curtain rises on a respectable household."]
  expect tally(tab)[0] == "3:40" and tab.count(css(".tin.raided")) == 0
  expect tab.count(css(".script li")) == 11
  expect Loudspeaker.play.calls.count(call => call.args.notes.any(note => note.timbre == :piano))
    == 1

  tab.type("Place in the farce", "5")
  expect tab.texts(css(".bubble")) == ["Who is a pretty boy, sir?"]
  expect tab.attribute(css(".actor.colonel"), "transform") == "translate(712 358)"
  expect tab.attribute(css(".actor.tilly"), "transform") == "translate(214 358)"

  tab.click("Save the script")
  expect tab.downloads().size == 1
  saved = tab.downloads()[0].body.utf8_lossy()
  expect saved.starts_with("A WRONG NUMBER\nA farce in one act\n\n[The curtain rises")
  expect saved.ends_with("Curtain.]\nMRS LATCH: MY CUSTARD CREAMS!\n")

  tab.type("Place in the farce", "10")
  tab.click("Play")
  wait(6s)
  tab.click("Leave the theatre")
  expect tab.is_visible("The parrot wins") and tab.count(css(".curtain")) == 0
}

test "starting again from a paused replay gives a match that plays" {
  set_time_limit(2m)
  tab = open_page()
  win_first_scene(tab)
  for label in ["Watch the farce", "Pause", "Start again", "silence", "Keep quiet"] {
    tab.click(label)
  }

  wait(10s)
  expect tally(tab)[0] == "3:45" and tab.is_visible("Parrot, pick a noise")
}

test "a minute after the farce has ended, Save the script is where it was" {
  set_time_limit(2m)
  tab = open_page()
  win_first_scene(tab)
  expect tab.is_visible("The parrot wins") and tally(tab)[0] == "3:50"
  tab.click("Watch the farce")
  place = tab.bounding_box("Save the script")
  lines = tab.count(css(".script li"))
  expect becomes_true(2m, () => tab.is_visible("MY CUSTARD CREAMS!"))
  wait(65s)
  expect not tab.is_visible("Next: A Watched Pot")
  expect tab.bounding_box("Save the script") == place

  tab.click("Save the script")
  saved = tab.downloads()[0].text()
  expect saved.lines().count(line => line.starts_with("[")) == lines
  expect saved.ends_with("Curtain.]\nMRS LATCH: MY CUSTARD CREAMS!\n")
  tab.click("Leave the theatre")
  expect tab.is_visible("Next: A Watched Pot")
}

fn place_in_farce(tab: BrowserTab) -> Int {
  tab.value("Place in the farce").to_int() else panic("a slider holds a number")
}

test "however a farce gets to its end, it stops there, and only the player leaves the theatre" {
  set_time_limit(3m)
  (winner, width, lines_from_end, way_out) = each(
    (Side.parrot, 1280, 0, "Leave the theatre"),
    (Side.parrot, 360, 2, "Take back"),
    (Side.housekeeper, 1280, 2, "Start again"),
    (Side.housekeeper, 360, 0, "the G key"),
  )
  tab = open_page()
  tab.resize(width, 1200)
  if winner == :parrot {
    win_first_scene(tab)
  } else {
    for _ in 0..4 { play(tab, "silence", "Keep quiet") }
  }

  tab.click("Watch the farce")
  last = tab.count(css(".script li")) - 1
  tab.type("Place in the farce", "{last - lines_from_end}")
  expect becomes_true(20s, () => place_in_farce(tab) == last)
  controls = css(".desk button, .desk input")
  (places, last_line) = (tab.bounding_boxes(controls), tab.texts(css(".caption")))

  // A pause in the last line isn't the end.
  for label in ["Pause", "Play"] { tab.click(label) }
  expect place_in_farce(tab) == last
  wait(10s)
  expect tab.bounding_boxes(controls) == places and tab.texts(css(".caption")) == last_line
  expect place_in_farce(tab) == last

  tab.click("Play")
  expect place_in_farce(tab) == 0
  expect becomes_true(6s, () => place_in_farce(tab) == 1)

  // Winding back from the end plays on from there.
  tab.type("Place in the farce", "{last}")
  wait(6s)
  tab.type("Place in the farce", "{last - 1}")
  tab.click("Play")
  expect place_in_farce(tab) == last - 1
  expect becomes_true(15s, () => tab.is_visible("Play"))

  if way_out == "the G key" { tab.press("g") } else { tab.click(way_out) }
  expect tab.count(css(".curtain, .script")) == 0
}
