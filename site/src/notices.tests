// Reading the notices, and trying again from a blunder.
import test_tabs { BrowserTab, css, wait }
import ./audio/output { Loudspeaker }
import ./critic {
  expect_silence, hurry_through, lose_a_watched_pot, no_blunder, ring, ring_for_the_vicar, verdict,
  notices, in_notice, picked_move, blunders, try_again,
}
import ./rules/cast { Resident }
import ./rules/choices { Choice }
import ./rules/contest { random_match }
import ./rules/house { Door }
import ./rules/scenes { Scene }
import ./steps {
  Earplugs, all_that_is_kept, biscuits_won, choose_scene, control_for, open_in, open_page,
  open_programme, outlooks, play, prize, tally, win_first_scene,
}

with test_tabs, Loudspeaker = Earplugs {}

test "the notices open at the turning point, and forecast each better move" {
  tab = open_page()
  lose_a_watched_pot(tab)
  tab.click("Read the notices")
  expect notices(tab) == [
    "3:40 | The parrot: the kettle | No hope",
    "3:40 | Mrs Latch: waiting | Blunder | shutting the hall door | shutting the dining room door"
      + " | shutting the kitchen hatch",
  ]
  expect picked_move(tab) == "3:40 | Mrs Latch: waiting | Blunder"
  expect tally(tab) == ["3:40", "4 rounds until tea", "Mrs Latch has 1 call"]
  expect tab.is_visible("If you do nothing, the dog is alone with the biscuits.")

  tab.click("shutting the dining room door")
  expect picked_move(tab) == "shutting the dining room door"
  expect outlooks(tab)[0] == "Can't hear it at 2. Stays in the parlour."
  expect tab.has_text(css(".prospect"), "After that, the tin is guarded by Colonel Bourbon")
  tab.click("shutting the hall door")
  expect outlooks(tab)[3] == "Doesn't believe it. Goes → nursery → landing."

  tab.press("g")
  tab.reload()
  expect verdict(tab)[..2] == ["3:45", "The parrot wins"]
  open_programme(tab)
  expect not tab.has_text(css("dialog"), "Back to")
}

// All that's shown of the house, the cards, the clock and the forecast.
data Position { words: List<Text>, places: List<Text?>, counts: List<Int> }

fn position(tab: BrowserTab) -> Position {
  Position {
    words: tab.texts(css(".tally, .outlook, .loudness, .prospect")),
    places: Resident.all.map(who => tab.attribute(css(".actor.{who.name}"), "transform")),
    counts: Door.all.map(door => tab.count(css(".shut[data-door={door.name}]")))
      + Resident.all.map(who => tab.count(css(".resident.{who.name} .full")))
      + Resident.all.map(who => tab.count(css(".trail.{who.name}")))
      + [tab.count(css(".raided, .feasting"))],
  }
}

// Plays both parts, and gives the position that showed as each move was about to be confirmed.
fn play_through(tab: BrowserTab, scene: Scene, seed: u32) -> List<Position> {
  choose_scene(tab, scene)
  tab.type("You play", "Both, with a friend")
  var shown = List<Position>()
  for round in random_match(scene, seed).rounds {
    for choice in [Choice.ring(round.exchange.trick), :answer(round.exchange.answer)] {
      tab.click(control_for(choice))
      shown.push(position(tab))
      tab.click(css(".turn .primary"))
      tab.click("Skip")
    }
  }

  wait(1s)
  shown
}

test "each move in the notices shows just what showed before it in play" {
  set_time_limit(3m)
  (scene, seed) = each((Scene.full_house, u32(21)), (Scene.once_bitten, u32(48)))
  tab = open_page()
  in_play = play_through(tab, scene, seed)
  tab.click("Read the notices")
  expect notices(tab).size == in_play.size
  for at, shown in reverse in_play {
    tab.click(in_notice(at, ".notice"))
    expect position(tab) == shown
  }
}

test "nothing can be played from the notices, and reading them changes nothing that's kept" {
  set_time_limit(2m)
  tab = open_page()
  win_first_scene(tab)
  lose_a_watched_pot(tab)
  (screen, before) = (tab.screen(), all_that_is_kept(tab))
  expect before.map(it => it.0).sorted() == ["biscuits", "match", "set-aside"]
  tab.click("Read the notices")
  for target in [in_notice(0, ".notice"), in_notice(1, ".notice"), "shutting the hall door"] {
    tab.click(target)
    shown = tab.screen()
    for key in ["1", "2", "3", "4", "p", "g"] { tab.press(key) }
    wait(1s)
    expect tab.screen() == shown and tab.count(css(".door-target")) == 0
  }

  tab.click("Close the notices")
  expect tab.screen() == screen and all_that_is_kept(tab) == before
}

test "the tools and the programme do from the notices just what they do from the verdict" {
  set_time_limit(3m)
  way_out = each("Take back", "Start again", "Back to A Wrong Number", css(".bill.vicar"))
  (reading, not_reading) = (open_page(), open_in("another", "/"))
  for tab in [reading, not_reading] {
    hurry_through(tab, ["3", "4"])
    lose_a_watched_pot(tab)
  }

  reading.click("Read the notices")
  for tab in [reading, not_reading] {
    if not tab.is_visible(way_out) { open_programme(tab) }
    tab.click(way_out)
  }

  wait(1s)
  expect reading.screen() == not_reading.screen()
    and all_that_is_kept(reading) == all_that_is_kept(not_reading)
}

fn expect_focus_in_sight(tab: BrowserTab) {
  (button, list) = (tab.bounding_box(css(":focus")), tab.bounding_box(css(".notices")))
  expect list.y <= button.y and button.y + button.height <= list.y + list.height

  // The house and the list fit on the screen together.
  expect list.y + list.height - tab.bounding_box(css(".house")).y <= 640.0
}

test "a dozen better moves or more can be reached by keyboard, on a narrow phone" {
  set_time_limit(2m)
  (scene, seed, at, count) =
    each((Scene.full_house, u32(21), 1, 12), (Scene.wrong_number, u32(23), 5, 14))
  tab = open_page()
  tab.resize(320, 640)
  _ = play_through(tab, scene, seed)
  tab.press_in("Read the notices", "enter")
  expect tab.is_focused(css(".notice[aria-pressed=true]"))
  expect_focus_in_sight(tab)
  expect not tab.overflows_horizontally(css("html, .desk, .notices, .notices button"))

  tab.focus(in_notice(at, ".notice"))
  better = tab.texts(in_notice(at, ".better button"))
  expect better.size == count
  for name in better {
    tab.press("tab")
    tab.press("enter")
    expect picked_move(tab) == name
    expect_focus_in_sight(tab)
  }

  tab.press_in("Close the notices", "enter")
  expect tab.is_focused("Read the notices")
}

test "trying again keeps the page's opening ring, and sets the lost match aside with its notices" {
  set_time_limit(2m)
  tab = open_page()
  lose_a_watched_pot(tab)
  tab.click("Read the notices")
  marked = notices(tab)
  tab.click("shutting the hall door")
  tab.type("The page is", "Flawless")
  sounds = Loudspeaker.play.calls.size
  tab.click(try_again)
  expect_silence(tab)
  expect tally(tab)[0] == "3:40" and tab.is_visible("Mrs Latch, the kettle will ring again")
  expect tab.is_disabled("Pick a move to see who'll walk") and Loudspeaker.play.calls.size == sounds
  expect prize(tab) == "Two biscuits to be won. A move was made against Wily."
  expect tab.value("The page is") == "flawless" and tab.value("You play") == "housekeeper"

  screen = tab.screen()
  tab.reload()
  expect tab.screen() == screen
  open_programme(tab)
  tab.click("Back to A Watched Pot")
  wait(1s)
  tab.click("Read the notices")
  expect notices(tab) == marked
}

test "the winner may try again from a blunder too, and keeps the biscuit that was won" {
  set_time_limit(2m)
  tab = open_page()
  ring_for_the_vicar(tab, "telephone", 3)
  expect tab.count(css(".desk .won")) == 1
    and verdict(tab) == [
      "3:50",
      "The parrot wins",
      "The turning point was Mrs Latch's blunder at 3:40: calling the Colonel.",
    ]
  tab.click("Read the notices")
  expect blunders(tab) == [
    "3:35 | The parrot: the telephone | Blunder | the doorbell",
    "3:40 | Mrs Latch: calling the Colonel | Blunder | calling Maud | calling Tilly",
  ]

  tab.type("The page is", "Flawless")
  tab.click(try_again)
  expect tally(tab)[0] == "3:35" and tab.is_disabled("Take back")
  expect prize(tab) == "Three biscuits to be won."
  expect biscuits_won(tab) == [(:vicar, 1)]
}

test "a second try pays by the moves that stand, and is reviewed afresh" {
  set_time_limit(2m)
  tab = open_page()
  tab.type("The page is", "Dozy")
  ring(tab, "telephone", 1)
  tab.type("The page is", "Flawless")
  for _ in 0..3 { play(tab, "silence", "Keep quiet") }
  expect verdict(tab)[..2] == ["4:00", "The housekeeper wins"]
  tab.click("Read the notices")
  expect blunders(tab) == ["3:55 | The parrot: silence | Blunder | the telephone"]

  tab.click(try_again)
  expect prize(tab) == "One biscuit to be won. A move was made against Dozy."
  ring(tab, "telephone", 1)
  expect verdict(tab) == ["4:00", "The parrot wins", no_blunder]
  expect tab.count(css(".desk .won")) == 1
}
