// The page's opening ring, which a change of skill withdraws, and which may come by link.
import test_tabs { css, wait }
import ./audio/output { Loudspeaker }
import ./sharing { copy_link }
import ./steps {
  Earplugs, biscuits_won, by_link, choose_scene, follow_the_prompter, open_in, open_page, play,
  prize, tally,
}

with test_tabs, Loudspeaker = Earplugs {}

test "choosing Flawless before Mrs Latch's first move makes the page ring afresh, for three" {
  set_time_limit(2m)
  tab = open_page()
  choose_scene(tab, :last_biscuit)
  wait(5s)
  expect tab.is_visible("Mrs Latch, the kettle will ring again")
  before = prize(tab)
  tab.type("The page is", "Flawless")
  wait(500ms)
  expect tab.texts(css(".caption")) == ["The parrot does the doorbell."]
  wait(5s)
  expect tab.is_visible("Mrs Latch, the doorbell will ring again") and tally(tab)[0] == "3:30"
  expect before == "Two biscuits to be won." and prize(tab) == "Three biscuits to be won."

  for _ in 0..6 {
    follow_the_prompter(tab)
    wait(40s)
  }

  expect tab.is_visible("The housekeeper wins") and tab.count(css(".desk .won")) == 3
  expect biscuits_won(tab) == [(:last_biscuit, 3)]
}

test "a withdrawn ring takes its acting, and the answer that was picked for it, with it" {
  tab = open_page()
  choose_scene(tab, :last_biscuit)
  wait(500ms)
  expect tab.texts(css(".caption")) == ["The parrot does the kettle."]
  if each(false, true) {
    tab.click("Skip")
    tab.click("Prompt me")
    wait(1s)
    expect tab.count(css(".whisper")) == 1
  }

  tab.type("The page is", "Flawless")
  expect tab.is_visible("The page is thinking…") and prize(tab) == "Three biscuits to be won."
  wait(500ms)
  expect tab.texts(css(".caption")) == ["The parrot does the doorbell."]
  expect prize(tab) == "Three biscuits to be won."
  wait(5s)
  expect tab.count(css(".whisper")) == 0 and tab.is_disabled(css(".turn .primary"))
}

test "the page's opening ring is sent as the page's, and a change of skill withdraws it" {
  sender = open_page()
  sender.type("The page is", "Dozy")
  choose_scene(sender, :last_biscuit)
  wait(5s)
  friend = open_in("friend", copy_link(sender))
  expect prize(friend) == "One biscuit to be won."
  friend.type("The page is", "Flawless")
  wait(5s)
  expect prize(friend) == "Three biscuits to be won."
  expect friend.is_visible("Mrs Latch, the doorbell will ring again")
}

// Made by hand: The Last Biscuit against Flawless, where the page seems to have kept quiet.
const quiet_link = "/#01070500000000054c888445"

test "there are no biscuits while an opening ring that the page never chose stands" {
  tab = open_in("friend", quiet_link)
  expect tally(tab)[0] == "3:30" and tab.is_visible("Mrs Latch, the parrot is keeping quiet")
  expect prize(tab) == by_link
  tab.reload()
  expect prize(tab) == by_link
  play(tab, "Do nothing", "Get on with the washing")
  tab.click("Take back")
  expect tally(tab)[0] == "3:30" and prize(tab) == by_link

  tab.click("Start again")
  wait(5s)
  expect tab.is_visible("Mrs Latch, the doorbell will ring again")
  expect prize(tab) == "Three biscuits to be won."
}

test "a change of skill withdraws a linked ring even if the page never chose it" {
  tab = open_in("friend", quiet_link)
  expect tab.is_visible("Mrs Latch, the parrot is keeping quiet") and prize(tab) == by_link
  tab.type("The page is", "Wily")
  wait(5s)
  expect tab.is_visible("Mrs Latch, the kettle will ring again")
  expect tally(tab)[0] == "3:30" and prize(tab) == "Two biscuits to be won."
}

test "an opening ring that the page does choose costs nothing" {
  tab = open_in("friend", "/#010705000000001156525038")
  expect tally(tab)[0] == "3:30" and tab.is_visible("Mrs Latch, the doorbell will ring again")
  expect prize(tab) == "Three biscuits to be won."
}
