// The biscuits that are offered, paid and kept.
import test_tabs { css, wait }
import ./audio/output { Loudspeaker }
import ./sharing { copy_link }
import ./steps {
  Earplugs, ask_for_a_scene, biscuits_won, by_link, follow_the_prompter, kettle_link,
  let_the_page_play, open_in, open_page, play, prize, tally, win_first_scene,
}

with test_tabs, Loudspeaker = Earplugs {}

test "a win earns biscuits by the page's skill, and the best result is kept" {
  tab = open_page()
  win_first_scene(tab)
  expect tab.count(css(".desk .won")) == 2
  tab.reload()
  tab.click("Start again")
  tab.type("The page is", "Dozy")
  win_first_scene(tab)
  expect tab.count(css(".desk .won")) == 1 and biscuits_won(tab) == [(:wrong_number, 2)]
}

test "a win in a made-up scene shows its biscuits, and the programme keeps none" {
  tab = open_page()
  ask_for_a_scene(tab, :parrot)
  wait(1s)
  while tab.is_enabled("Prompt me") {
    follow_the_prompter(tab)
    let_the_page_play(tab)
  }

  expect tab.is_visible("The parrot wins") and tab.count(css(".desk .won")) == 2
  expect biscuits_won(tab).is_empty()
}

test "raising the page's skill for the last move earns nothing more" {
  tab = open_page()
  play(tab, "telephone", "Do the telephone")
  tab.type("The page is", "Flawless")
  play(tab, "telephone", "Do the telephone")
  expect biscuits_won(tab) == [(:wrong_number, 2)]
}

test "a loss earns nothing, and nor does a win that the page played" {
  tab = open_page()
  for _ in 0..4 { play(tab, "silence", "Keep quiet") }
  expect tab.is_visible("The housekeeper wins") and tally(tab)[0] == "4:00"
  tab.click("Start again")
  tab.type("You play", "Nobody, just watch")
  wait(2m)
  expect tab.is_visible("The parrot wins") and biscuits_won(tab).is_empty()
}

test "lowering the page's skill for just its own move lowers the prize, until a fresh start" {
  tab = open_page()
  tab.type("The page is", "Flawless")
  tab.click("telephone")
  tab.click("Do the telephone")
  tab.type("The page is", "Dozy")
  wait(40s)
  tab.type("The page is", "Flawless")
  play(tab, "telephone", "Do the telephone")
  expect biscuits_won(tab) == [(:wrong_number, 1)]

  tab.click("Start again")
  win_first_scene(tab)
  expect biscuits_won(tab) == [(:wrong_number, 3)]
}

test "making one move for the other side forfeits the prize" {
  tab = open_page()
  tab.type("You play", "Both, with a friend")
  play(tab, "silence", "Keep quiet")
  play(tab, "Call Colonel", "Call Colonel Bourbon back")
  tab.type("You play", "The parrot")
  play(tab, "telephone", "Do the telephone")
  expect tab.is_visible("The parrot wins") and biscuits_won(tab).is_empty()
}

test "a move that's been taken back doesn't lower the prize" {
  tab = open_page()
  play(tab, "doorbell", "Do the doorbell")
  tab.click("Take back")
  tab.type("The page is", "Flawless")
  win_first_scene(tab)
  expect tab.count(css(".desk .won")) == 3 and biscuits_won(tab) == [(:wrong_number, 3)]
}

test "a move that the page made for the player doesn't forfeit the prize, once it's taken back" {
  tab = open_page()
  tab.type("You play", "The housekeeper")
  wait(3s)
  tab.type("You play", "The parrot")
  tab.click("Take back")
  win_first_scene(tab)
  expect tab.count(css(".desk .won")) == 2 and biscuits_won(tab) == [(:wrong_number, 2)]
}

test "a move against Dozy leaves one biscuit to be won, which is said, kept and paid" {
  tab = open_page()
  tab.type("The page is", "Dozy")
  play(tab, "telephone", "Do the telephone")
  tab.type("The page is", "Flawless")
  expect prize(tab) == "One biscuit to be won. A move was made against Dozy."
  tab.reload()
  expect tab.value("The page is") == "flawless"
  expect prize(tab) == "One biscuit to be won. A move was made against Dozy."
  play(tab, "telephone", "Do the telephone")
  expect tab.is_visible("The parrot wins") and tab.count(css(".desk .won")) == 1
  expect biscuits_won(tab) == [(:wrong_number, 1)]
}

test "a lesser win in another tab doesn't replace a better one" {
  (first, second) = (open_page(), open_page())
  second.type("The page is", "Dozy")
  for _ in 0..2 {
    for tab in [first, second] {
      tab.click("telephone")
      tab.click("Do the telephone")
    }

    wait(40s)
  }

  expect second.count(css(".desk .won")) == 1
  expect biscuits_won(first) == [(:wrong_number, 2)]
    and biscuits_won(second) == [(:wrong_number, 2)]
}

test "a friend wins no biscuits by the sender's moves, but does after taking them all back" {
  set_time_limit(2m)
  sender = open_page()
  win_first_scene(sender)
  friend = open_in("friend", copy_link(sender))
  expect friend.is_visible("The parrot wins") and friend.count(css(".desk .won")) == 0

  friend.click("Take back")
  friend.reload()
  expect prize(friend) == by_link
  play(friend, "telephone", "Do the telephone")
  expect friend.is_visible("The parrot wins") and biscuits_won(friend).is_empty()

  for _ in 0..2 { friend.click("Take back") }
  expect prize(friend) == "Two biscuits to be won."
  win_first_scene(friend)
  expect biscuits_won(friend) == [(:wrong_number, 2)]
}

test "the player's own link says why it has no biscuits, until its moves are taken back" {
  tab = open_page()
  play(tab, "telephone", "Do the telephone")
  tab.visit(copy_link(tab))
  expect tally(tab)[0] == "3:45" and prize(tab) == by_link
  tab.click("Take back")
  expect tally(tab)[0] == "3:40" and prize(tab) == "Two biscuits to be won."
}

test "a linked move is the reason for no biscuits only when playing just the leading part" {
  tab = open_in("friend", kettle_link)
  expect prize(tab) == "No biscuits to be won. They're for playing just the parrot."
  tab.click("Take back")
  tab.type("You play", "The parrot")
  expect prize(tab) == by_link
}
