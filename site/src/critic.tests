import test_tabs { BrowserTab, css, wait }
import ./audio/output { Loudspeaker }
import ./steps { Earplugs, choose_scene, open_page, play, tally, win_first_scene }

with test_tabs, Loudspeaker = Earplugs {}

fn ring(tab: BrowserTab, trick: Str, times: Int) {
  for _ in 0..times { play(tab, trick, "Do the {trick}") }
}

fn lose_a_watched_pot(tab: BrowserTab) {
  choose_scene(tab, :watched_pot)
  wait(5s)
  play(tab, "Do nothing", "Get on with the washing")
}

fn ring_for_the_vicar(tab: BrowserTab, trick: Str, times: Int) {
  tab.type("The page is", "Dozy")
  choose_scene(tab, :vicar)
  ring(tab, trick, times)
}

fn verdict(tab: BrowserTab) -> List<Text> { tab.texts(css(".clock, .verdict, .summing-up")) }

const no_blunder = "Nobody blundered, and the scene favours the parrot."

test "with no blunder, the verdict names the side that the scene favours" {
  tab = open_page()
  win_first_scene(tab)
  expect verdict(tab) == ["3:50", "The parrot wins", no_blunder]
}

test "four doorbells lose A Wrong Number at the first, and taking back leaves no word of it" {
  tab = open_page()
  ring(tab, "doorbell", 4)
  expect verdict(tab) == [
    "4:00",
    "The housekeeper wins",
    "The turning point was the parrot's blunder at 3:40: the doorbell.",
  ]
  tab.click("Take back")
  expect_silence(tab)
}

fn is_silent(tab: BrowserTab) -> Bool {
  screen = tab.screen().lower_ascii()
  ["critic", "turning point", "blunder", "on course", "no hope", "notices"].all(
    word => not screen.contains(word)
  )
}

fn expect_silence(tab: BrowserTab) {
  expect is_silent(tab)
  wait(1s)
  expect is_silent(tab)
}

test "the critic is silent until the last round has been acted" {
  set_time_limit(2m)
  tab = open_page()
  always(() => is_silent(tab) != tab.is_visible("The parrot wins"), () => lose_a_watched_pot(tab))
  expect verdict(tab)
    == ["3:45", "The parrot wins", "The turning point was Mrs Latch's blunder at 3:40: waiting."]
}

// A worker takes 10 ms in a test, so the critic is still writing when this returns.
fn hurry_through(tab: BrowserTab, keys: [Str]) {
  tab.type("You play", "Both, with a friend")
  tab.focus("Start again")  // A select keeps the keys to itself while it has the focus.
  for key in keys {
    for press in [key, "g", "g"] { tab.press(press) }
  }

  expect verdict(tab)[2] == "The critic is writing…"
}

test "a match that's taken back while the critic is writing gets only its new ending reviewed" {
  tab = open_page()
  hurry_through(tab, ["4", "4", "4", "4", "4", "4", "3", "1"])
  tab.click("Take back")
  if each(true, false) { expect_silence(tab) }
  hurry_through(tab, ["4"])
  always(() => not tab.has_text(css(".summing-up"), "the parrot's"), () => wait(1s))
  expect verdict(tab)[2] == "The turning point was Mrs Latch's blunder at 3:55: waiting."
}

test "going from one finished match to another never shows the first one's review" {
  tab = open_page()
  win_first_scene(tab)
  tab.click("Start again")
  hurry_through(tab, ["4", "4", "4", "4", "4", "4", "3", "1"])
  if each(true, false) { wait(1s) }
  tab.click(css(".marquee .scene"))
  tab.click("Back to A Wrong Number")
  expect not tab.has_text(css(".summing-up"), "turning point")
  always(() => not tab.has_text(css(".summing-up"), "turning point"), () => wait(1s))
  expect verdict(tab) == ["3:50", "The parrot wins", no_blunder]
}

test "a made-up scene is reviewed too" {
  set_time_limit(2m)
  lead = each("parrot", "housekeeper")
  tab = open_page()
  tab.type("The page is", "Flawless")
  tab.click(css(".marquee .scene"))
  tab.click("Make up a scene for the {lead}")
  wait(1s)
  tab.type("You play", "Nobody, just watch")
  wait(3m)
  expect verdict(tab)[1..]
    == ["The {lead} wins", "Nobody blundered, and the scene favours the {lead}."]
}
