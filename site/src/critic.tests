// The critic's verdict and marks, and when he speaks. notices.tests and heckles.tests share the
// steps that are here.
import test_tabs { BrowserTab, css, wait }
import ./audio/output { Loudspeaker }
import ./rules/household { Side }
import ./steps {
  Earplugs, ask_for_a_scene, choose_scene, open_page, open_programme, play, play_both_parts,
  win_first_scene,
}

with test_tabs, Loudspeaker = Earplugs {}

pub fn ring(tab: BrowserTab, trick: Str, times: Int) {
  for _ in 0..times { play(tab, trick, "Do the {trick}") }
}

pub fn lose_a_watched_pot(tab: BrowserTab) {
  choose_scene(tab, :watched_pot)
  wait(5s)
  play(tab, "Do nothing", "Get on with the washing")
}

pub fn ring_for_the_vicar(tab: BrowserTab, trick: Str, times: Int) {
  tab.type("The page is", "Dozy")
  choose_scene(tab, :vicar)
  ring(tab, trick, times)
}

pub fn verdict(tab: BrowserTab) -> List<Text> { tab.texts(css(".clock, .verdict, .summing-up")) }

// Each move's time, side and mark, and then its better moves.
pub fn notices(tab: BrowserTab) -> List<Text> {
  List.filled_by(tab.count(css(".notices li")), at => {
    tab.texts(in_notice(at, ":is(.notice > *, .better button)")).join(" | ")
  })
}

pub fn in_notice(at: Int, selector: Str) -> Text {
  css(".notices li:nth-child({at + 1}) {selector}")
}

pub fn picked_move(tab: BrowserTab) -> Text {
  tab.texts(css(".notice[aria-pressed=true] > *, .better [aria-pressed=true]")).join(" | ")
}

pub fn blunders(tab: BrowserTab) -> List<Text> { notices(tab).filter(it => it.contains("Blunder")) }

// Each heckle in the script, and its place there, counting from 1.
pub fn heckles(tab: BrowserTab) -> List<(Int, Text)> {
  lines = tab.texts(css(".script button span"))
  List.filled_by(lines.size, i => (i + 1, lines[i])).filter(it => it.1.starts_with("The Critic:"))
}

pub const try_again = "Try again from here"
pub const no_blunder = "Nobody blundered, and the scene favours the parrot."

test "with no blunder, the verdict names the side that the scene favours" {
  tab = open_page()
  win_first_scene(tab)
  expect verdict(tab) == ["3:50", "The parrot wins", no_blunder]

  tab.click("Read the notices")
  expect notices(tab) == [
    "3:40 | The parrot: the telephone | On course",
    "3:40 | Mrs Latch: calling the Colonel | No hope",
    "3:45 | The parrot: the telephone | On course",
    "3:45 | Mrs Latch: shutting the dining room door | No hope",
  ]
  expect picked_move(tab) == "3:40 | The parrot: the telephone | On course"
  expect not tab.is_visible(try_again)

  tab.click("Close the notices")
  tab.click("Watch the farce")
  expect tab.count(css(".script li")) == 16 and heckles(tab).is_empty()
}

test "four doorbells lose A Wrong Number at the first, and taking back leaves no word of it" {
  tab = open_page()
  ring(tab, "doorbell", 4)
  expect verdict(tab) == [
    "4:00",
    "The housekeeper wins",
    "The turning point was the parrot's blunder at 3:40: the doorbell.",
  ]

  tab.click("Read the notices")
  expect blunders(tab)
    == ["3:40 | The parrot: the doorbell | Blunder | the kettle | the telephone | silence"]
  expect tab.texts(css(".mark")) == [
    "Blunder", "On course", "No hope", "On course", "No hope", "On course", "No hope", "On course",
  ]
  expect tab.count(css(".mark svg")) == 1
  tab.click("Take back")
  expect_silence(tab)
}

pub fn is_silent(tab: BrowserTab) -> Bool {
  screen = tab.screen().lower_ascii()
  ["critic", "turning point", "blunder", "on course", "no hope", "notices"].all(
    word => not screen.contains(word)
  )
}

pub fn expect_silence(tab: BrowserTab) {
  expect is_silent(tab)
  wait(1s)
  expect is_silent(tab)
}

test "the critic is silent until the last round has been acted" {
  set_time_limit(2m)
  tab = open_page()
  always(() => is_silent(tab) != tab.is_visible("The parrot wins"), () => lose_a_watched_pot(tab))
  expect verdict(tab)
    == ["3:45", "The parrot wins", "The turning point was Mrs Latch's blunder at 3:40: waiting."]
}

// A worker takes 10 ms in a test, so the critic is still writing when this returns.
pub fn hurry_through(tab: BrowserTab, keys: [Str]) {
  play_both_parts(tab, keys)
  expect verdict(tab)[2] == "The critic is writing…"
}

test "a match that's taken back while the critic is writing gets only its new ending reviewed" {
  tab = open_page()
  hurry_through(tab, ["4", "4", "4", "4", "4", "4", "3", "1"])
  tab.click("Take back")
  if each(true, false) { expect_silence(tab) }
  hurry_through(tab, ["4"])
  always(() => not tab.has_text(css(".summing-up"), "the parrot's"), () => wait(1s))
  expect verdict(tab)[2] == "The turning point was Mrs Latch's blunder at 3:55: waiting."
}

test "going from one finished match to another never shows the first one's review" {
  tab = open_page()
  win_first_scene(tab)
  tab.click("Start again")
  hurry_through(tab, ["4", "4", "4", "4", "4", "4", "3", "1"])
  if each(true, false) { wait(1s) }
  open_programme(tab)
  tab.click("Back to A Wrong Number")
  expect not tab.has_text(css(".summing-up"), "turning point")
  always(() => not tab.has_text(css(".summing-up"), "turning point"), () => wait(1s))
  expect verdict(tab) == ["3:50", "The parrot wins", no_blunder]
}

test "a made-up scene is reviewed too" {
  set_time_limit(2m)
  lead = each(Side.parrot, :housekeeper)
  tab = open_page()
  tab.type("The page is", "Flawless")
  ask_for_a_scene(tab, lead)
  wait(1s)
  tab.type("You play", "Nobody, just watch")
  wait(3m)
  expect verdict(tab)[1..]
    == ["The {lead.name} wins", "Nobody blundered, and the scene favours the {lead.name}."]
}

fn places_to_try_again(tab: BrowserTab) -> List<Int> {
  List.filled_by(12, at => at).filter(at => tab.is_visible(in_notice(at, ".try-again")))
}

test "five kettles for the vicar are three blunders, and the last is the turning point" {
  set_time_limit(2m)
  tab = open_page()
  ring_for_the_vicar(tab, "kettle", 5)
  expect verdict(tab) == [
    "4:00",
    "The housekeeper wins",
    "The turning point was the parrot's blunder at 3:50: the kettle.",
  ]
  tab.click("Read the notices")
  expect blunders(tab) == [
    "3:35 | The parrot: the kettle | Blunder | the doorbell",
    "3:45 | Mrs Latch: shutting the dining room door | Blunder | shutting the kitchen hatch",
    "3:50 | The parrot: the kettle | Blunder | the telephone",
  ]
  expect picked_move(tab) == "3:50 | The parrot: the kettle | Blunder"

  marked = notices(tab)
  expect places_to_try_again(tab) == [0, 6]
  tab.type("You play", "Both, with a friend")
  expect notices(tab) == marked and places_to_try_again(tab) == [0, 5, 6]
  tab.type("You play", "The housekeeper")
  expect notices(tab) == marked and places_to_try_again(tab) == [5]
  tab.type("You play", "Nobody, just watch")
  expect notices(tab) == marked and places_to_try_again(tab).is_empty()

  tab.click("Close the notices")
  tab.click("Watch the farce")
  expect tab.count(css(".script li")) == 37
  expect heckles(tab).size == 3 and Set.of(heckles(tab).map(it => it.1)).size == 3
}
