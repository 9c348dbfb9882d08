// The critic's part in the farce.
import test_tabs { becomes_true, css, wait }
import ./audio/output { Loudspeaker }
import ./audio/voices { speech }
import ./critic { hurry_through, is_silent, lose_a_watched_pot, no_blunder, verdict, heckles }
import ./steps { Earplugs, choose_scene, open_page, play }

with test_tabs, Loudspeaker = Earplugs {}

const first_heckle = "I want my ninepence back!"

fn times_heard(line: Str) -> Int {
  voice = speech(:critic, line, 1.0)[0].timbre
  Loudspeaker.play.calls.count(call => call.args.notes.any(note => note.timbre == voice))
}

test "no heckle comes in play, and a farce that's asked for at once has its heckle" {
  set_time_limit(3m)
  tab = open_page()
  tab.type("The page is", "Flawless")
  choose_scene(tab, :last_biscuit)
  always(
    () => is_silent(tab) and not tab.is_visible(first_heckle),
    () => {
      wait(5s)
      for _ in 0..2 { play(tab, "Do nothing", "Get on with the washing") }
      tab.click("Do nothing")
      tab.click("Get on with the washing")
    },
  )

  tab.click("Skip")
  expect times_heard(first_heckle) == 0 and tab.count(css(".critic")) == 0
  expect verdict(tab) == ["3:45", "The parrot wins", "The critic is writing…"]
  tab.click("Watch the farce")
  always(() => tab.count(css(".script li")) is 0 | 27, () => wait(1s))
  expect tab.count(css(".script li")) == 27 and tab.count(css(".critic")) == 1
  expect heckles(tab) == [(4, "The Critic: {first_heckle}")]
  directions: List<Text> = [
    "Mrs Latch gets on with the washing.",
    "The critic heckles from his seat. He recommends shutting the hall door.",
  ]
  expect tab.texts(css(".script i"))[2..4] == directions

  tab.click("Save the script")
  saved = tab.downloads()[0].text()
  expect saved.lines().filter(line => line.starts_with("[")).map(line => Text(line))
    == tab.texts(css(".script i")).map(direction => "[{direction}]")
  expect saved.contains("[{directions[1]}]\nTHE CRITIC: {first_heckle}\n")
}

test "a heckle is paused, sought and muted like any other line" {
  set_time_limit(2m)
  line = "Call that housekeeping?"
  tab = open_page()
  lose_a_watched_pot(tab)
  verdict_screen = tab.screen()
  tab.click("Watch the farce")
  expect becomes_true(20s, () => tab.texts(css(".bubble")) == [line])
  tab.click("Pause")
  wait(10s)
  expect tab.texts(css(".bubble")) == [line] and times_heard(line) == 1
  tab.click("Play")
  expect times_heard(line) == 2

  tab.click("Sound")
  wait(5s)
  expect tab.texts(css(".bubble")) != [line]
  tab.type("Place in the farce", "3")
  expect tab.texts(css(".bubble")) == [line] and times_heard(line) == 2
  tab.click("Sound")

  // The farce is a line longer than the match's own script, and leaves nothing behind.
  tab.click("Leave the theatre")
  expect tab.screen() == verdict_screen
  tab.click("Watch the farce")
  tab.click("Take back")
  tab.click("Do nothing")
  tab.click("Get on with the washing")
  expect tab.texts(css(".caption")) == ["Mrs Latch gets on with the washing."]
}

test "a farce that's waiting for the critic is called off if the match is taken back or replaced" {
  tab = open_page()
  hurry_through(tab, ["3", "4"])
  tab.click("Watch the farce")
  expect tab.attribute("Watch the farce", "aria-busy") == "true"
  (way_out, keys) = each<(Str, List<Str>)>(("Take back", ["4"]), ("Start again", ["3", "4"]))
  tab.click(way_out)
  hurry_through(tab, keys)
  wait(1s)
  expect verdict(tab) == ["3:45", "The parrot wins", no_blunder]
}
