import test_tabs { css, wait }
import ./audio/output { Loudspeaker }
import ./steps {
  Earplugs, ask_for_a_scene, biscuits_won, choose_scene, open_page, outlooks, play, prize, tally,
  title, win_first_scene,
}

with test_tabs, Loudspeaker = Earplugs {}

test "a win earns biscuits by the page's skill, and the best result is kept" {
  tab = open_page()
  win_first_scene(tab)
  expect tab.count(css(".desk .won")) == 2
  tab.reload()
  tab.click("Start again")
  tab.type("The page is", "Dozy")
  win_first_scene(tab)
  expect tab.count(css(".desk .won")) == 1 and biscuits_won(tab) == [(:wrong_number, 2)]
}

test "raising the page's skill for the last move earns nothing more" {
  tab = open_page()
  play(tab, "telephone", "Do the telephone")
  tab.type("The page is", "Flawless")
  play(tab, "telephone", "Do the telephone")
  expect biscuits_won(tab) == [(:wrong_number, 2)]
}

test "a loss earns nothing, and nor does a win that the page played" {
  tab = open_page()
  for _ in 0..4 { play(tab, "silence", "Keep quiet") }
  expect tab.is_visible("The housekeeper wins") and tally(tab)[0] == "4:00"
  tab.click("Start again")
  tab.type("You play", "Nobody, just watch")
  wait(2m)
  expect tab.is_visible("The parrot wins") and biscuits_won(tab).is_empty()
}

test "the next scene casts the player as the housekeeper, and the page rings first" {
  tab = open_page()
  win_first_scene(tab)
  tab.click("Next: A Watched Pot")
  wait(5s)
  expect tab.value("You play") == "housekeeper" and tab.is_disabled("Take back")
  expect tab.count(css(".door-target")) == 11
}

test "a made-up scene is kept by Start again, and doesn't replace one that's chosen meanwhile" {
  set_time_limit(2m)
  tab = open_page()
  ask_for_a_scene(tab, :parrot)
  wait(1s)
  opening = outlooks(tab)
  play(tab, "kettle", "Do the kettle")
  tab.click("Start again")
  expect outlooks(tab) == opening and tally(tab)[1] == "5 rounds until tea"

  ask_for_a_scene(tab, :housekeeper)
  choose_scene(tab, :once_bitten)
  wait(1s)
  expect title(tab) == "Once Bitten"
}

test "lowering the page's skill for just its own move lowers the prize, until a fresh start" {
  tab = open_page()
  tab.type("The page is", "Flawless")
  tab.click("telephone")
  tab.click("Do the telephone")
  tab.type("The page is", "Dozy")
  wait(40s)
  tab.type("The page is", "Flawless")
  play(tab, "telephone", "Do the telephone")
  expect biscuits_won(tab) == [(:wrong_number, 1)]

  tab.click("Start again")
  win_first_scene(tab)
  expect biscuits_won(tab) == [(:wrong_number, 3)]
}

test "making one move for the other side forfeits the prize" {
  tab = open_page()
  tab.type("You play", "Both, with a friend")
  play(tab, "silence", "Keep quiet")
  play(tab, "Call Colonel", "Call Colonel Bourbon back")
  tab.type("You play", "The parrot")
  play(tab, "telephone", "Do the telephone")
  expect tab.is_visible("The parrot wins") and biscuits_won(tab).is_empty()
}

test "a lesser win in another tab doesn't replace a better one" {
  (first, second) = (open_page(), open_page())
  second.type("The page is", "Dozy")
  for _ in 0..2 {
    for tab in [first, second] {
      tab.click("telephone")
      tab.click("Do the telephone")
    }

    wait(40s)
  }

  expect second.count(css(".desk .won")) == 1
  expect biscuits_won(first) == [(:wrong_number, 2)]
    and biscuits_won(second) == [(:wrong_number, 2)]
}

test "a move that's been taken back doesn't lower the prize" {
  tab = open_page()
  play(tab, "doorbell", "Do the doorbell")
  tab.click("Take back")
  tab.type("The page is", "Flawless")
  win_first_scene(tab)
  expect tab.count(css(".desk .won")) == 3 and biscuits_won(tab) == [(:wrong_number, 3)]
}

test "a move that the page made for the player doesn't forfeit the prize, once it's taken back" {
  tab = open_page()
  tab.type("You play", "The housekeeper")
  wait(3s)
  tab.type("You play", "The parrot")
  tab.click("Take back")
  win_first_scene(tab)
  expect tab.count(css(".desk .won")) == 2 and biscuits_won(tab) == [(:wrong_number, 2)]
}

test "choosing Flawless before Mrs Latch's first move makes the page ring afresh, for three" {
  set_time_limit(2m)
  tab = open_page()
  choose_scene(tab, :last_biscuit)
  wait(5s)
  expect tab.is_visible("Mrs Latch, the kettle will ring again")
  before = prize(tab)
  tab.type("The page is", "Flawless")
  wait(500ms)
  expect tab.texts(css(".caption")) == ["The parrot does the doorbell."]
  wait(5s)
  expect tab.is_visible("Mrs Latch, the doorbell will ring again") and tally(tab)[0] == "3:30"
  expect before == "Two biscuits to be won." and prize(tab) == "Three biscuits to be won."

  for _ in 0..6 {
    tab.click("Prompt me")
    wait(1s)
    tab.click(css(".turn .primary"))
    wait(40s)
  }

  expect tab.is_visible("The housekeeper wins") and tab.count(css(".desk .won")) == 3
  expect biscuits_won(tab) == [(:last_biscuit, 3)]
}

test "a move against Dozy leaves one biscuit to be won, which is said, kept and paid" {
  tab = open_page()
  tab.type("The page is", "Dozy")
  play(tab, "telephone", "Do the telephone")
  tab.type("The page is", "Flawless")
  expect prize(tab) == "One biscuit to be won. A move was made against Dozy."
  tab.reload()
  expect tab.value("The page is") == "flawless"
  expect prize(tab) == "One biscuit to be won. A move was made against Dozy."
  play(tab, "telephone", "Do the telephone")
  expect tab.is_visible("The parrot wins") and tab.count(css(".desk .won")) == 1
  expect biscuits_won(tab) == [(:wrong_number, 1)]
}

test "a withdrawn ring takes its acting, and the answer that was picked for it, with it" {
  tab = open_page()
  choose_scene(tab, :last_biscuit)
  wait(500ms)
  expect tab.texts(css(".caption")) == ["The parrot does the kettle."]
  if each(false, true) {
    tab.click("Skip")
    tab.click("Prompt me")
    wait(1s)
    expect tab.count(css(".whisper")) == 1
  }

  tab.type("The page is", "Flawless")
  expect tab.is_visible("The page is thinking…") and prize(tab) == "Three biscuits to be won."
  wait(500ms)
  expect tab.texts(css(".caption")) == ["The parrot does the doorbell."]
  expect prize(tab) == "Three biscuits to be won."
  wait(5s)
  expect tab.count(css(".whisper")) == 0 and tab.is_disabled(css(".turn .primary"))
}
