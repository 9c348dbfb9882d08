import test_tabs { BrowserTab, becomes_true, css, wait }
import ./audio/output { Loudspeaker }
import ./audio/voices { speech }
import ./rules/cast { Resident }
import ./rules/choices { Choice }
import ./rules/contest { random_match }
import ./rules/house { Door }
import ./rules/household { Side }
import ./rules/scenes { Scene }
import ./steps {
  Earplugs, all_that_is_kept, ask_for_a_scene, biscuits_won, choose_scene, control_for, open_in,
  open_page, open_programme, outlooks, play, play_both_parts, prize, tally, win_first_scene,
}

with test_tabs, Loudspeaker = Earplugs {}

fn ring(tab: BrowserTab, trick: Str, times: Int) {
  for _ in 0..times { play(tab, trick, "Do the {trick}") }
}

fn lose_a_watched_pot(tab: BrowserTab) {
  choose_scene(tab, :watched_pot)
  wait(5s)
  play(tab, "Do nothing", "Get on with the washing")
}

fn ring_for_the_vicar(tab: BrowserTab, trick: Str, times: Int) {
  tab.type("The page is", "Dozy")
  choose_scene(tab, :vicar)
  ring(tab, trick, times)
}

fn verdict(tab: BrowserTab) -> List<Text> { tab.texts(css(".clock, .verdict, .summing-up")) }

// Each move's time, side and mark, and then its better moves.
fn notices(tab: BrowserTab) -> List<Text> {
  List.filled_by(tab.count(css(".notices li")), at => {
    tab.texts(in_notice(at, ":is(.notice > *, .better button)")).join(" | ")
  })
}

fn in_notice(at: Int, selector: Str) -> Text { css(".notices li:nth-child({at + 1}) {selector}") }

fn picked_move(tab: BrowserTab) -> Text {
  tab.texts(css(".notice[aria-pressed=true] > *, .better [aria-pressed=true]")).join(" | ")
}

fn blunders(tab: BrowserTab) -> List<Text> { notices(tab).filter(it => it.contains("Blunder")) }

// Each heckle in the script, and its place there, counting from 1.
fn heckles(tab: BrowserTab) -> List<(Int, Text)> {
  lines = tab.texts(css(".script button span"))
  List.filled_by(lines.size, i => (i + 1, lines[i])).filter(it => it.1.starts_with("The Critic:"))
}

const try_again = "Try again from here"
const no_blunder = "Nobody blundered, and the scene favours the parrot."

test "with no blunder, the verdict names the side that the scene favours" {
  tab = open_page()
  win_first_scene(tab)
  expect verdict(tab) == ["3:50", "The parrot wins", no_blunder]

  tab.click("Read the notices")
  expect notices(tab) == [
    "3:40 | The parrot: the telephone | On course",
    "3:40 | Mrs Latch: calling the Colonel | No hope",
    "3:45 | The parrot: the telephone | On course",
    "3:45 | Mrs Latch: shutting the dining room door | No hope",
  ]
  expect picked_move(tab) == "3:40 | The parrot: the telephone | On course"
  expect not tab.is_visible(try_again)

  tab.click("Close the notices")
  tab.click("Watch the farce")
  expect tab.count(css(".script li")) == 16 and heckles(tab).is_empty()
}

test "four doorbells lose A Wrong Number at the first, and taking back leaves no word of it" {
  tab = open_page()
  ring(tab, "doorbell", 4)
  expect verdict(tab) == [
    "4:00",
    "The housekeeper wins",
    "The turning point was the parrot's blunder at 3:40: the doorbell.",
  ]

  tab.click("Read the notices")
  expect blunders(tab)
    == ["3:40 | The parrot: the doorbell | Blunder | the kettle | the telephone | silence"]
  expect tab.texts(css(".mark")) == [
    "Blunder", "On course", "No hope", "On course", "No hope", "On course", "No hope", "On course",
  ]
  expect tab.count(css(".mark svg")) == 1
  tab.click("Take back")
  expect_silence(tab)
}

fn is_silent(tab: BrowserTab) -> Bool {
  screen = tab.screen().lower_ascii()
  ["critic", "turning point", "blunder", "on course", "no hope", "notices"].all(
    word => not screen.contains(word)
  )
}

fn expect_silence(tab: BrowserTab) {
  expect is_silent(tab)
  wait(1s)
  expect is_silent(tab)
}

test "the critic is silent until the last round has been acted" {
  set_time_limit(2m)
  tab = open_page()
  always(() => is_silent(tab) != tab.is_visible("The parrot wins"), () => lose_a_watched_pot(tab))
  expect verdict(tab)
    == ["3:45", "The parrot wins", "The turning point was Mrs Latch's blunder at 3:40: waiting."]
}

// A worker takes 10 ms in a test, so the critic is still writing when this returns.
fn hurry_through(tab: BrowserTab, keys: [Str]) {
  play_both_parts(tab, keys)
  expect verdict(tab)[2] == "The critic is writing…"
}

test "a match that's taken back while the critic is writing gets only its new ending reviewed" {
  tab = open_page()
  hurry_through(tab, ["4", "4", "4", "4", "4", "4", "3", "1"])
  tab.click("Take back")
  if each(true, false) { expect_silence(tab) }
  hurry_through(tab, ["4"])
  always(() => not tab.has_text(css(".summing-up"), "the parrot's"), () => wait(1s))
  expect verdict(tab)[2] == "The turning point was Mrs Latch's blunder at 3:55: waiting."
}

test "going from one finished match to another never shows the first one's review" {
  tab = open_page()
  win_first_scene(tab)
  tab.click("Start again")
  hurry_through(tab, ["4", "4", "4", "4", "4", "4", "3", "1"])
  if each(true, false) { wait(1s) }
  open_programme(tab)
  tab.click("Back to A Wrong Number")
  expect not tab.has_text(css(".summing-up"), "turning point")
  always(() => not tab.has_text(css(".summing-up"), "turning point"), () => wait(1s))
  expect verdict(tab) == ["3:50", "The parrot wins", no_blunder]
}

test "a made-up scene is reviewed too" {
  set_time_limit(2m)
  lead = each(Side.parrot, :housekeeper)
  tab = open_page()
  tab.type("The page is", "Flawless")
  ask_for_a_scene(tab, lead)
  wait(1s)
  tab.type("You play", "Nobody, just watch")
  wait(3m)
  expect verdict(tab)[1..]
    == ["The {lead.name} wins", "Nobody blundered, and the scene favours the {lead.name}."]
}

test "the notices open at the turning point, and forecast each better move" {
  tab = open_page()
  lose_a_watched_pot(tab)
  tab.click("Read the notices")
  expect notices(tab) == [
    "3:40 | The parrot: the kettle | No hope",
    "3:40 | Mrs Latch: waiting | Blunder | shutting the hall door | shutting the dining room door"
      + " | shutting the kitchen hatch",
  ]
  expect picked_move(tab) == "3:40 | Mrs Latch: waiting | Blunder"
  expect tally(tab) == ["3:40", "4 rounds until tea", "Mrs Latch has 1 call"]
  expect tab.is_visible("If you do nothing, the dog is alone with the biscuits.")

  tab.click("shutting the dining room door")
  expect picked_move(tab) == "shutting the dining room door"
  expect outlooks(tab)[0] == "Can't hear it at 2. Stays in the parlour."
  expect tab.has_text(css(".prospect"), "After that, the tin is guarded by Colonel Bourbon")
  tab.click("shutting the hall door")
  expect outlooks(tab)[3] == "Doesn't believe it. Goes → nursery → landing."

  tab.press("g")
  tab.reload()
  expect verdict(tab)[..2] == ["3:45", "The parrot wins"]
  open_programme(tab)
  expect not tab.has_text(css("dialog"), "Back to")
}

fn places_to_try_again(tab: BrowserTab) -> List<Int> {
  List.filled_by(12, at => at).filter(at => tab.is_visible(in_notice(at, ".try-again")))
}

test "five kettles for the vicar are three blunders, and the last is the turning point" {
  set_time_limit(2m)
  tab = open_page()
  ring_for_the_vicar(tab, "kettle", 5)
  expect verdict(tab) == [
    "4:00",
    "The housekeeper wins",
    "The turning point was the parrot's blunder at 3:50: the kettle.",
  ]
  tab.click("Read the notices")
  expect blunders(tab) == [
    "3:35 | The parrot: the kettle | Blunder | the doorbell",
    "3:45 | Mrs Latch: shutting the dining room door | Blunder | shutting the kitchen hatch",
    "3:50 | The parrot: the kettle | Blunder | the telephone",
  ]
  expect picked_move(tab) == "3:50 | The parrot: the kettle | Blunder"

  marked = notices(tab)
  expect places_to_try_again(tab) == [0, 6]
  tab.type("You play", "Both, with a friend")
  expect notices(tab) == marked and places_to_try_again(tab) == [0, 5, 6]
  tab.type("You play", "The housekeeper")
  expect notices(tab) == marked and places_to_try_again(tab) == [5]
  tab.type("You play", "Nobody, just watch")
  expect notices(tab) == marked and places_to_try_again(tab).is_empty()

  tab.click("Close the notices")
  tab.click("Watch the farce")
  expect tab.count(css(".script li")) == 37
  expect heckles(tab).size == 3 and Set.of(heckles(tab).map(it => it.1)).size == 3
}

// All that's shown of the house, the cards, the clock and the forecast.
data Position { words: List<Text>, places: List<Text?>, counts: List<Int> }

fn position(tab: BrowserTab) -> Position {
  Position {
    words: tab.texts(css(".tally, .outlook, .loudness, .prospect")),
    places: Resident.all.map(who => tab.attribute(css(".actor.{who.name}"), "transform")),
    counts: Door.all.map(door => tab.count(css(".shut[data-door={door.name}]")))
      + Resident.all.map(who => tab.count(css(".resident.{who.name} .full")))
      + Resident.all.map(who => tab.count(css(".trail.{who.name}")))
      + [tab.count(css(".raided, .feasting"))],
  }
}

// Plays both parts, and gives the position that showed as each move was about to be confirmed.
fn play_through(tab: BrowserTab, scene: Scene, seed: u32) -> List<Position> {
  choose_scene(tab, scene)
  tab.type("You play", "Both, with a friend")
  var shown = List<Position>()
  for round in random_match(scene, seed).rounds {
    for choice in [Choice.ring(round.move.trick), :answer(round.move.answer)] {
      tab.click(control_for(choice))
      shown.push(position(tab))
      tab.click(css(".turn .primary"))
      tab.click("Skip")
    }
  }

  wait(1s)
  shown
}

test "each move in the notices shows just what showed before it in play" {
  set_time_limit(3m)
  (scene, seed) = each((Scene.full_house, u32(21)), (Scene.once_bitten, u32(48)))
  tab = open_page()
  in_play = play_through(tab, scene, seed)
  tab.click("Read the notices")
  expect notices(tab).size == in_play.size
  for at, shown in reverse in_play {
    tab.click(in_notice(at, ".notice"))
    expect position(tab) == shown
  }
}

test "nothing can be played from the notices, and reading them changes nothing that's kept" {
  set_time_limit(2m)
  tab = open_page()
  win_first_scene(tab)
  lose_a_watched_pot(tab)
  (screen, before) = (tab.screen(), all_that_is_kept(tab))
  expect before.map(it => it.0).sorted() == ["biscuits", "match", "set-aside"]
  tab.click("Read the notices")
  for target in [in_notice(0, ".notice"), in_notice(1, ".notice"), "shutting the hall door"] {
    tab.click(target)
    shown = tab.screen()
    for key in ["1", "2", "3", "4", "p", "g"] { tab.press(key) }
    wait(1s)
    expect tab.screen() == shown and tab.count(css(".door-target")) == 0
  }

  tab.click("Close the notices")
  expect tab.screen() == screen and all_that_is_kept(tab) == before
}

test "the tools and the programme do from the notices just what they do from the verdict" {
  set_time_limit(3m)
  way_out = each("Take back", "Start again", "Back to A Wrong Number", css(".bill.vicar"))
  (reading, not_reading) = (open_page(), open_in("another", "/"))
  for tab in [reading, not_reading] {
    hurry_through(tab, ["3", "4"])
    lose_a_watched_pot(tab)
  }

  reading.click("Read the notices")
  for tab in [reading, not_reading] {
    if not tab.is_visible(way_out) { open_programme(tab) }
    tab.click(way_out)
  }

  wait(1s)
  expect reading.screen() == not_reading.screen()
    and all_that_is_kept(reading) == all_that_is_kept(not_reading)
}

fn expect_focus_in_sight(tab: BrowserTab) {
  (button, list) = (tab.bounding_box(css(":focus")), tab.bounding_box(css(".notices")))
  expect list.y <= button.y and button.y + button.height <= list.y + list.height

  // The house and the list fit on the screen together.
  expect list.y + list.height - tab.bounding_box(css(".house")).y <= 640.0
}

test "a dozen better moves or more can be reached by keyboard, on a narrow phone" {
  set_time_limit(2m)
  (scene, seed, at, count) =
    each((Scene.full_house, u32(21), 1, 12), (Scene.wrong_number, u32(23), 5, 14))
  tab = open_page()
  tab.resize(320, 640)
  _ = play_through(tab, scene, seed)
  tab.press_in("Read the notices", "enter")
  expect tab.is_focused(css(".notice[aria-pressed=true]"))
  expect_focus_in_sight(tab)
  expect not tab.overflows_horizontally(css("html, .desk, .notices, .notices button"))

  tab.focus(in_notice(at, ".notice"))
  better = tab.texts(in_notice(at, ".better button"))
  expect better.size == count
  for name in better {
    tab.press("tab")
    tab.press("enter")
    expect picked_move(tab) == name
    expect_focus_in_sight(tab)
  }

  tab.press_in("Close the notices", "enter")
  expect tab.is_focused("Read the notices")
}

test "trying again keeps the page's opening ring, and sets the lost match aside with its notices" {
  set_time_limit(2m)
  tab = open_page()
  lose_a_watched_pot(tab)
  tab.click("Read the notices")
  marked = notices(tab)
  tab.click("shutting the hall door")
  tab.type("The page is", "Flawless")
  sounds = Loudspeaker.play.calls.size
  tab.click(try_again)
  expect_silence(tab)
  expect tally(tab)[0] == "3:40" and tab.is_visible("Mrs Latch, the kettle will ring again")
  expect tab.is_disabled("Pick a move to see who'll walk") and Loudspeaker.play.calls.size == sounds
  expect prize(tab) == "Two biscuits to be won. A move was made against Wily."
  expect tab.value("The page is") == "flawless" and tab.value("You play") == "housekeeper"

  screen = tab.screen()
  tab.reload()
  expect tab.screen() == screen
  open_programme(tab)
  tab.click("Back to A Watched Pot")
  wait(1s)
  tab.click("Read the notices")
  expect notices(tab) == marked
}

test "the winner may try again from a blunder too, and keeps the biscuit that was won" {
  set_time_limit(2m)
  tab = open_page()
  ring_for_the_vicar(tab, "telephone", 3)
  expect tab.count(css(".desk .won")) == 1
    and verdict(tab) == [
      "3:50",
      "The parrot wins",
      "The turning point was Mrs Latch's blunder at 3:40: calling the Colonel.",
    ]
  tab.click("Read the notices")
  expect blunders(tab) == [
    "3:35 | The parrot: the telephone | Blunder | the doorbell",
    "3:40 | Mrs Latch: calling the Colonel | Blunder | calling Maud | calling Tilly",
  ]

  tab.type("The page is", "Flawless")
  tab.click(try_again)
  expect tally(tab)[0] == "3:35" and tab.is_disabled("Take back")
  expect prize(tab) == "Three biscuits to be won."
  expect biscuits_won(tab) == [(:vicar, 1)]
}

test "a second try pays by the moves that stand, and is reviewed afresh" {
  set_time_limit(2m)
  tab = open_page()
  tab.type("The page is", "Dozy")
  ring(tab, "telephone", 1)
  tab.type("The page is", "Flawless")
  for _ in 0..3 { play(tab, "silence", "Keep quiet") }
  expect verdict(tab)[..2] == ["4:00", "The housekeeper wins"]
  tab.click("Read the notices")
  expect blunders(tab) == ["3:55 | The parrot: silence | Blunder | the telephone"]

  tab.click(try_again)
  expect prize(tab) == "One biscuit to be won. A move was made against Dozy."
  ring(tab, "telephone", 1)
  expect verdict(tab) == ["4:00", "The parrot wins", no_blunder]
  expect tab.count(css(".desk .won")) == 1
}

test "a scene that's still being made up doesn't replace a second try" {
  tab = open_page()
  lose_a_watched_pot(tab)
  ask_for_a_scene(tab, :parrot)
  tab.click("Read the notices")
  tab.click(try_again)
  wait(5s)
  expect tab.is_visible("A Watched Pot") and tab.is_visible("Mrs Latch, the kettle will ring again")
}

const first_heckle = "I want my ninepence back!"

fn times_heard(line: Str) -> Int {
  voice = speech(:critic, line, 1.0)[0].timbre
  Loudspeaker.play.calls.count(call => call.args.notes.any(note => note.timbre == voice))
}

test "no heckle comes in play, and a farce that's asked for at once has its heckle" {
  set_time_limit(3m)
  tab = open_page()
  tab.type("The page is", "Flawless")
  choose_scene(tab, :last_biscuit)
  always(
    () => is_silent(tab) and not tab.is_visible(first_heckle),
    () => {
      wait(5s)
      for _ in 0..2 { play(tab, "Do nothing", "Get on with the washing") }
      tab.click("Do nothing")
      tab.click("Get on with the washing")
    },
  )

  tab.click("Skip")
  expect times_heard(first_heckle) == 0 and tab.count(css(".critic")) == 0
  expect verdict(tab) == ["3:45", "The parrot wins", "The critic is writing…"]
  tab.click("Watch the farce")
  always(() => tab.count(css(".script li")) is 0 | 27, () => wait(1s))
  expect tab.count(css(".script li")) == 27 and tab.count(css(".critic")) == 1
  expect heckles(tab) == [(4, "The Critic: {first_heckle}")]
  directions: List<Text> = [
    "Mrs Latch gets on with the washing.",
    "The critic heckles from his seat. He recommends shutting the hall door.",
  ]
  expect tab.texts(css(".script i"))[2..4] == directions

  tab.click("Save the script")
  saved = tab.downloads()[0].text()
  expect saved.lines().filter(line => line.starts_with("[")).map(line => Text(line))
    == tab.texts(css(".script i")).map(direction => "[{direction}]")
  expect saved.contains("[{directions[1]}]\nTHE CRITIC: {first_heckle}\n")
}

test "a heckle is paused, sought and muted like any other line" {
  set_time_limit(2m)
  line = "Call that housekeeping?"
  tab = open_page()
  lose_a_watched_pot(tab)
  verdict_screen = tab.screen()
  tab.click("Watch the farce")
  expect becomes_true(20s, () => tab.texts(css(".bubble")) == [line])
  tab.click("Pause")
  wait(10s)
  expect tab.texts(css(".bubble")) == [line] and times_heard(line) == 1
  tab.click("Play")
  expect times_heard(line) == 2

  tab.click("Sound")
  wait(5s)
  expect tab.texts(css(".bubble")) != [line]
  tab.type("Place in the farce", "3")
  expect tab.texts(css(".bubble")) == [line] and times_heard(line) == 2
  tab.click("Sound")

  // The farce is a line longer than the match's own script, and leaves nothing behind.
  tab.click("Leave the theatre")
  expect tab.screen() == verdict_screen
  tab.click("Watch the farce")
  tab.click("Take back")
  tab.click("Do nothing")
  tab.click("Get on with the washing")
  expect tab.texts(css(".caption")) == ["Mrs Latch gets on with the washing."]
}

test "a farce that's waiting for the critic is called off if the match is taken back or replaced" {
  tab = open_page()
  hurry_through(tab, ["3", "4"])
  tab.click("Watch the farce")
  expect tab.attribute("Watch the farce", "aria-busy") == "true"
  (way_out, keys) = each<(Str, List<Str>)>(("Take back", ["4"]), ("Start again", ["3", "4"]))
  tab.click(way_out)
  hurry_through(tab, keys)
  wait(1s)
  expect verdict(tab) == ["3:45", "The parrot wins", no_blunder]
}

test "the rules explain the marks" {
  tab = open_page()
  tab.click("Rules")
  expect tab.texts(css(".clauses p b")) == ["On course", "Blunder", "No hope"]
  expect tab.has_text(css(".clauses"), "A side has the win if it can win against any defence")
}
