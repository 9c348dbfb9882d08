import random
import test_tabs { BrowserTab, css, open_tab, wait }
import ./audio/output { Loudspeaker }
import ./rules/house { Door }
import ./rules/opponent { Skill }
import ./rules/scenes { Scene }
import ./steps { Earplugs, choose_scene, open_page, play, tally }

with test_tabs, Loudspeaker = Earplugs {}

test "after a reload the house is where it was left, and a move can be taken back" {
  tab = open_page()
  play(tab, "telephone", "Do the telephone")
  tab.reload()
  expect tally(tab) == ["3:45", "3 rounds until tea", "Mrs Latch has 0 calls"]
  expect tab.is_visible("Parrot, pick a noise")
  tab.click("Take back")
  expect tally(tab) == ["3:40", "4 rounds until tea", "Mrs Latch has 1 call"]
}

// All that the page shows of a match, and of the biscuits that have been won.
fn snapshot(tab: BrowserTab) -> (Text, Door?, Text) {
  page = tab.screen()
  shut = Door.all.first_where(door => tab.count(css(".shut[data-door={door.name}]")) == 1)
  tab.click(css(".marquee .scene"))
  programme = tab.screen()
  tab.click("Close")
  (page, shut, programme)
}

fn settle(tab: BrowserTab) {
  for _ in 0..2 {
    if tab.is_visible("Skip") { tab.click("Skip") }
    wait(500ms)
  }
}

// Does one of the things that change a match. The same seed gives the same step.
fn take_some_step(tab: BrowserTab, seed: u32) {
  var dice = random.new(seed)
  match dice.below(14) {
    0 => choose_scene(tab, Scene.all[dice.below(2)])
    1 => tab.click("Start again")
    2 => tab.type(
      "You play",
      ["The parrot", "The housekeeper", "Both, with a friend"][dice.below(3)],
    )
    3 | 4 => tab.type("The page is", Skill.all[dice.below(3)].title)
    5 | 6 => if tab.is_enabled("Take back") { tab.click("Take back") }
    else => if tab.is_enabled("Prompt me") {
      tab.click("Prompt me")
      wait(500ms)
      tab.click(css(".turn .primary"))
    }
  }
}

test "a page that's reloaded at any moment goes on just as one that never is" {
  set_time_limit(3m)
  var dice = random.new(u32(each(0..3)))
  (reloaded, steady) = (open_page(), open_tab("/", browser: "another"))
  steady.set_frame_rate(5)
  for _ in 0..40 {
    seed = u32(dice.below(1_000_000))
    take_some_step(steady, seed)
    settle(steady)
    take_some_step(reloaded, seed)
    if dice.below(3) == 0 { reloaded.reload() }
    settle(reloaded)
    if dice.below(3) == 0 { reloaded.reload() }
    expect snapshot(reloaded) == snapshot(steady)
  }
}
