// What the page shows as a match is played: the house, the cards and the forecast.
import test_tabs { BrowserTab, becomes_true, css, wait }
import ./audio/output { Loudspeaker }
import ./steps {
  Earplugs, choose_scene, kettle_link, open_in, open_page, open_programme, outlooks, play,
  programme_button, tally, title,
}

with test_tabs, Loudspeaker = Earplugs {}

test "the house has nine rooms, eleven open doors and four residents" {
  tab = open_page()
  expect tab.count(css(".room-name")) == 9 and tab.count(css(".actor")) == 4
  expect tab.count(css(".door")) == 11 and tab.count(css(".door.shut")) == 0
}

test "the cards give every habit and tie-break" {
  expect open_page().texts(css(".habits")) == [
    "Hears 4+. Walks 2 rooms. Opens doors. Drifts to the parlour. Ties: ← → ↓ ↑",
    "Hears 1+. Walks 1 room. Opens doors. Stays put when idle. Ties: ↑ ↓ ← →",
    "Hears 2+. Walks 3 rooms. Goes round shut doors. Drifts to the nursery. Ties: ↓ ↑ → ←",
    "Hears 1+. Walks 2 rooms. Goes round shut doors. Drifts to the parlour. Ties: → ← ↓ ↑",
  ]
}

test "picking a noise shows its loudness and who'll walk, and moves nobody" {
  tab = open_page()
  tab.click("kettle")
  expect tab.texts(css(".loudness")) == ["2", "3", "4", "3", "4", "5", "4", "5", "6"]
  expect outlooks(tab) == [
    "Hears it at 4. Goes → dining room → kitchen, and loses 1 trust.",
    "Hears it at 3. Goes → parlour.",
    "Hears it at 2. Goes → hall → cellar → laundry.",
    "Doesn't believe it. Stays in the parlour.",
  ]
  expect tab.is_visible("If Mrs Latch does nothing, the tin is guarded by Aunt Maud.")
  expect tab.attribute(css(".trail.colonel polyline"), "points")
    == "412,514 650,514 860,514 775,714 712,714"
  expect tab.attribute(css(".actor.colonel"), "transform") == "translate(412 558)"
}

test "pointing at another noise forecasts it, and leaves the pick as it was" {
  tab = open_page()
  tab.click("kettle")
  tab.hover("doorbell")
  expect outlooks(tab)[0] == "Hears it at 4. Goes → hall, and loses 1 trust."
  tab.hover("Do the kettle")
  expect outlooks(tab)[0] == "Hears it at 4. Goes → dining room → kitchen, and loses 1 trust."
}

test "the first match in README.md goes just as it's shown" {
  tab = open_page()
  expect title(tab) == "A Wrong Number" and tab.value("You play") == "parrot"
  expect tally(tab)[0] == "3:40"
    and outlooks(tab)
      == ["Is in the parlour.", "Is on the landing.", "Is in the nursery.", "Is in the parlour."]
  tab.click("telephone")
  expect tab.is_visible("If Mrs Latch does nothing, the dog is alone with the biscuits.")

  tab.click("Do the telephone")
  expect becomes_true(20s, () => tab.is_visible("Mrs Latch calls Colonel Bourbon back."))
  wait(40s)
  expect tab.is_visible("It's 3:45, and the tin is guarded by Colonel Bourbon.")
  expect tally(tab)[2] == "Mrs Latch has 0 calls"
  expect outlooks(tab)[1..3].all(outlook => outlook == "Is in the study.")

  play(tab, "telephone", "Do the telephone")
  expect tally(tab)[0] == "3:50" and tab.is_visible("The parrot wins")
  expect tab.count(css(".desk .won")) == 2

  tab.click("Watch the farce")
  directions = tab.texts(css(".script i"))
  expect directions.has("Mrs Latch slams the dining room door.")
  expect directions.has("Colonel Bourbon marches to the dining room.")
}

test "the parrot wins the first scene by ringing until Mrs Latch is out of calls" {
  tab = open_page()
  expect tally(tab) == ["3:40", "4 rounds until tea", "Mrs Latch has 1 call"]
  play(tab, "telephone", "Do the telephone")
  expect tally(tab) == ["3:45", "3 rounds until tea", "Mrs Latch has 0 calls"]
  play(tab, "telephone", "Do the telephone")
  expect tab.is_visible("The parrot wins")

  tab.click("Take back")
  expect tally(tab)[0] == "3:45" and tab.is_visible("Parrot, pick a noise")
  tab.click("Start again")
  expect tally(tab)[0] == "3:40" and tab.is_disabled("Take back")
}

test "a shut door changes the forecast, and the round goes as forecast" {
  tab = open_page()
  tab.type("You play", "Both, with a friend")
  play(tab, "kettle", "Do the kettle")
  tab.click(css(".door-target.kitchen_hatch"))
  expect tab.texts(css(".loudness")) == ["2", "1", "2", "3", "2", "3", "4", "5", "6"]
  expect outlooks(tab)[0] == "Can't hear it at 2. Stays in the parlour."
  tab.click("Shut the kitchen hatch")
  wait(40s)
  expect tab.attribute(css(".door.shut"), "data-door") == "kitchen_hatch"
  expect outlooks(tab) == [
    "Is in the parlour.",
    "Is in the parlour, on the way to the kettle.",
    "Is in the laundry, on the way to the kettle.",
    "Is in the parlour.",
  ]
  expect tab.attribute(css(".actor.tilly"), "transform") == "translate(514 758)"
}

test "the list of doors picks a door, and its first line picks waiting" {
  tab = open_in("friend", kettle_link)
  tab.type("Door to shut", "The kitchen hatch")
  expect tab.is_visible("After that, the tin is guarded by Colonel Bourbon.")
  tab.type("Door to shut", "Or shut a door: pick it here, or in the house")
  expect tab.attribute("Do nothing", "aria-pressed") == "true"
  expect tab.texts(css(".turn .primary")) == ["Get on with the washing"]
  expect tab.is_visible("If you do nothing, the dog is alone with the biscuits.")
}

test "Mrs Latch can see who is still following an earlier noise" {
  tab = open_page()
  tab.type("You play", "Both, with a friend")
  play(tab, "kettle", "Do the kettle")
  tab.click(css(".door-target.kitchen_hatch"))
  tab.click("Shut the kitchen hatch")
  tab.click("Skip")
  play(tab, "silence", "Keep quiet")
  expect outlooks(tab) == [
    "Hears nothing. Stays in the parlour.",
    "Hears nothing. Carries on to the kettle. Goes → dining room.",
    "Hears nothing. Carries on to the kettle. Goes → kitchen, and loses 1 trust.",
    "Hears nothing. Stays in the parlour.",
  ]
}

test "the forecast says who'll open a door, and a shut door can muffle a call" {
  tab = open_page()
  tab.type("You play", "Both, with a friend")
  play(tab, "doorbell", "Do the doorbell")
  tab.click(css(".door-target.landing_hatch"))
  expect outlooks(tab)[1] == "Hears it at 3. Goes → parlour, opening the door."
  tab.click(css(".door-target.cellar_hatch"))
  tab.click("Shut the cellar hatch")
  tab.click("Skip")
  play(tab, "silence", "Keep quiet")
  expect tab.texts(css(".option small"))[0] == "too faint at 3" and tab.is_disabled("Call Colonel")
  expect not tab.is_disabled("Call Tilly")
}

test "a discovered trick costs one pip of trust, in that trick alone" {
  tab = open_page()
  tab.type("You play", "Both, with a friend")
  play(tab, "doorbell", "Do the doorbell")
  play(tab, "Do nothing", "Get on with the washing")
  expect tab.count(css(".resident.colonel .doorbell .full")) == 1
  expect tab.count(css(".resident.colonel .kettle .full")) == 2
  expect tab.count(css(".resident.colonel .telephone .full")) == 3
  expect tab.count(css(".resident.aunt .doorbell .full")) == 2
}

test "a player who takes the other part is told that the scene is against them" {
  tab = open_page()
  tab.type("You play", "The housekeeper")
  wait(3s)
  expect tab.has_text(css(".caption"), "This scene favours the parrot.")
  expect tab.is_visible("Mrs Latch, the telephone will ring again")
}

fn expect_to_fit(tab: BrowserTab) {
  expect not tab.overflows_horizontally(css("html, .desk, .option, .resident h3"))
}

test "every screen fits a phone" {
  set_time_limit(2m)
  tab = open_page()
  tab.resize(each(320, 360), 740)
  expect_to_fit(tab)
  for opener in ["Rules", programme_button] {
    tab.click(opener)
    expect not tab.overflows_horizontally(css("dialog"))
    tab.click("Close")
  }

  // Winning this scene gives the widest verdict.
  choose_scene(tab, :watched_pot)
  for _ in 0..4 {
    wait(3s)
    tab.click("Prompt me")
    wait(1s)
    expect_to_fit(tab)
    tab.click(css(".turn .primary"))
    expect_to_fit(tab)
    tab.click("Skip")
  }

  expect tab.is_visible("Next: Waiting for the Vicar") and tab.count(css(".desk .won")) == 2
  expect_to_fit(tab)
  tab.click("Watch the farce")
  expect_to_fit(tab)

  tab.click("Start again")
  open_programme(tab)
  expect tab.is_visible("Back to A Watched Pot") and not tab.overflows_horizontally(css("dialog"))
}

test "the buttons under the move fit a narrow phone" {
  tab = open_page()
  tab.resize(320, 568)
  expect not tab.overflows_horizontally(css("html"))
}

test "random clicking never breaks the page" {
  set_time_limit(3m)
  open_page().run_random_steps(80)
}
