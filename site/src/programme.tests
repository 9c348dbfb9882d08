// Putting on another scene: the next one, or one that's made up.
import test_tabs { css, wait }
import ./audio/output { Loudspeaker }
import ./critic { lose_a_watched_pot, try_again }
import ./steps {
  Earplugs, ask_for_a_scene, choose_scene, go_back_to, let_the_page_play, open_in, open_page,
  outlooks, play, tally, title, wait_for_the_critic, way_back, win_first_scene,
}

with test_tabs, Loudspeaker = Earplugs {}

test "the next scene casts the player as the housekeeper, and the page rings first" {
  tab = open_page()
  win_first_scene(tab)
  tab.click("Next: A Watched Pot")
  wait(5s)
  expect tab.value("You play") == "housekeeper" and tab.is_disabled("Take back")
  expect tab.count(css(".door-target")) == 11
}

test "after the last scene, the verdict offers to make one up for the same side" {
  tab = open_in("friend", "/#0c070700000000073707370737073707370737043290da")
  wait_for_the_critic(tab)
  expect title(tab) == "The Last Biscuit" and tab.is_visible("The housekeeper wins")
  expect not tab.has_text(css(".turn"), "Next")
  tab.click("Make up a new scene")
  let_the_page_play(tab)
  expect title(tab) != "The Last Biscuit" and tab.value("You play") == "housekeeper"
  expect tally(tab) == ["3:35", "5 rounds until tea", "Mrs Latch has 2 calls"]
  expect way_back(tab) == "Back to The Last Biscuit"
}

test "a made-up scene is kept by Start again, and doesn't replace one that's chosen meanwhile" {
  set_time_limit(2m)
  tab = open_page()
  ask_for_a_scene(tab, :parrot)
  wait(1s)
  opening = outlooks(tab)
  play(tab, "kettle", "Do the kettle")
  tab.click("Start again")
  expect outlooks(tab) == opening and tally(tab)[1] == "5 rounds until tea"

  ask_for_a_scene(tab, :housekeeper)
  choose_scene(tab, :once_bitten)
  wait(1s)
  expect title(tab) == "Once Bitten"
}

test "a scene that's still being made up doesn't replace a match that's been gone back to" {
  set_time_limit(2m)
  tab = open_page()
  win_first_scene(tab)
  tab.click("Start again")
  ask_for_a_scene(tab, :parrot)
  go_back_to(tab, "A Wrong Number")
  wait(5s)
  expect title(tab) == "A Wrong Number" and tab.is_visible("The parrot wins")
}

test "a scene that's still being made up doesn't replace a second try" {
  tab = open_page()
  lose_a_watched_pot(tab)
  ask_for_a_scene(tab, :parrot)
  tab.click("Read the notices")
  tab.click(try_again)
  wait(5s)
  expect tab.is_visible("A Watched Pot") and tab.is_visible("Mrs Latch, the kettle will ring again")
}

test "a scene that's still being made up opens even after Start again" {
  tab = open_page()
  play(tab, "telephone", "Do the telephone")
  ask_for_a_scene(tab, :parrot)
  expect tab.texts(css(".caption")) == ["The playwright is scribbling…"]
  tab.click("Start again")
  expect title(tab) == "A Wrong Number" and tally(tab)[0] == "3:40"
  wait(1s)
  expect title(tab) != "A Wrong Number" and tally(tab)[0] == "3:35"
  go_back_to(tab, "A Wrong Number")
  expect tally(tab)[0] == "3:45"
}
