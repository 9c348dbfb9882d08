// Setting a match aside when another replaces it, and going back to it.
import random
import test_tabs { BrowserTab, css, open_tab, wait }
import ./audio/output { Loudspeaker }
import ./rules/links { code_for }
import ./rules/matches { wander }
import ./rules/opponent { Skill }
import ./rules/parts { Casting }
import ./rules/scenes { Scene }
import ./sharing { copy_link, expect_the_kettle }
import ./steps {
  Earplugs, ask_for_a_scene, choose_scene, doorbell_link, farce, go_back_to, kettle_link,
  let_the_page_play, open_in, open_page, play, play_both_parts, play_once_bitten, prize, tally,
  title, wait_for_the_critic, way_back, win_first_scene,
}

with test_tabs, Loudspeaker = Earplugs {}

test "a match that Next replaced can be gone back to after a reload, with its prize and its farce" {
  set_time_limit(2m)
  tab = open_page()
  win_first_scene(tab)
  lines = farce(tab)
  tab.click("Next: A Watched Pot")
  wait(5s)
  expect tab.has_text(css(".turn h2"), "Mrs Latch, the")
  choose_scene(tab, :once_bitten)
  tab.reload()
  expect way_back(tab) == "Back to A Wrong Number"

  go_back_to(tab, "A Wrong Number")
  expect tab.is_visible("The parrot wins") and tally(tab)[0] == "3:50"
  expect tab.count(css(".desk .won")) == 2 and farce(tab) == lines
  expect way_back(tab) is none
}

test "going back to a made-up scene sets the present match aside, and it starts again as itself" {
  set_time_limit(2m)
  tab = open_page()
  ask_for_a_scene(tab, :parrot)
  wait(5s)
  (made_up, opening) = (title(tab), tab.screen())
  play(tab, "kettle", "Do the kettle")
  left = tab.screen()
  choose_scene(tab, :wrong_number)
  play(tab, "telephone", "Do the telephone")

  go_back_to(tab, made_up)
  expect tab.screen() == left and tally(tab)[1] == "4 rounds until tea"
  expect way_back(tab) == "Back to A Wrong Number"
  tab.click("Start again")
  expect tab.screen() == opening
}

type Progress = nothing | ring | round | whole_match
type Replacement = start_again | next | programme | make_up | go_back

// The player has both parts, and so can stop anywhere.
fn get_as_far_as(tab: BrowserTab, progress: Progress) {
  moves = [0, 1, 2, 8][Int(progress)]
  play_both_parts(tab, List<Str>.filled(moves, "4"))
}

test "whatever replaces a match, it's set aside just if it has a whole round" {
  set_time_limit(3m)
  (progress, replacement) = (Progress.all[each(0..4)], Replacement.all[each(0..5)])
  if replacement == :next and progress != :whole_match { return }
  tab = open_page()
  choose_scene(tab, :vicar)
  get_as_far_as(tab, :round)
  earlier = tab.screen()
  choose_scene(tab, :wrong_number)
  tab.type("The page is", "Dozy")
  get_as_far_as(tab, progress)
  wait_for_the_critic(tab)
  present = tab.screen()

  match replacement {
    :start_again => tab.click("Start again")
    :next => tab.click("Next: A Watched Pot")
    :programme => choose_scene(tab, :wrong_number)
    :make_up => ask_for_a_scene(tab, :parrot)
    :go_back => {
      go_back_to(tab, "Waiting for the Vicar")
      expect tab.screen() == earlier
    }
  }

  wait(2s)
  offered = way_back(tab)
  tab.reload()
  expect way_back(tab) == offered
  if progress is :round | :whole_match {
    go_back_to(tab, "A Wrong Number")
    expect tab.screen() == present
  } else if replacement == :go_back {
    expect offered is none
  } else {
    go_back_to(tab, "Waiting for the Vicar")
    expect tab.screen() == earlier
  }
}

test "one tab's play doesn't erase the match that another has set aside" {
  set_time_limit(2m)
  first = open_page()
  get_as_far_as(first, :round)
  choose_scene(first, :vicar)
  second = open_page()
  get_as_far_as(first, :round)
  first.click("Start again")

  expect way_back(second) == "Back to A Wrong Number"
  go_back_to(second, "A Wrong Number")
  play(second, "silence", "Keep quiet")
  expect way_back(second) is none and way_back(first) == "Back to Waiting for the Vicar"
  first.reload()
  expect title(first) == "A Wrong Number" and way_back(first) == "Back to Waiting for the Vicar"
}

test "a set-aside match that breaks the rules is dropped, and the present one is kept" {
  tab = open_page()
  win_first_scene(tab)
  choose_scene(tab, :vicar)
  text = tab.stored(:local, "set-aside") else panic("the match has been set aside")
  tab.store(:local, "set-aside", text.replace(`{"shut":"dining_door"}`, `{"call":"colonel"}`))
  tab.reload()
  expect title(tab) == "Waiting for the Vicar" and way_back(tab) is none
}

test "the match that a link replaces is set aside, in an open tab or a new one" {
  first = open_page()
  first.type("The page is", "Dozy")
  choose_scene(first, :vicar)
  play(first, "kettle", "Do the kettle")
  left = first.screen()
  tab = if each(true, false) { first } else { open_tab(kettle_link) }
  if tab == first { tab.visit(kettle_link) }

  expect_the_kettle(tab)
  go_back_to(tab, "Waiting for the Vicar")
  expect tab.screen() == left
}

test "a linked match that hasn't been moved in doesn't push out the one that's set aside" {
  set_time_limit(2m)
  tab = play_once_bitten()
  tab.visit(kettle_link)
  expect way_back(tab) == "Back to Once Bitten"
  tab.reload()
  expect way_back(tab) == "Back to Once Bitten"
  tab.visit(kettle_link)
  expect way_back(tab) == "Back to Once Bitten"
  tab.visit(doorbell_link)
  expect way_back(tab) == "Back to Once Bitten"
  wait_for_the_critic(tab)
  tab.click("Read the notices")
  tab.click(css(".notices li:has([aria-pressed=true]) .try-again"))
  expect way_back(tab) == "Back to Once Bitten" and tally(tab)[0] == "3:45"
  tab.click("Start again")
  expect way_back(tab) == "Back to Once Bitten"

  go_back_to(tab, "Once Bitten")
  expect tally(tab)[0] == "3:40" and prize(tab) == "Two biscuits to be won."
}

test "a linked match is set aside once it has been moved in" {
  tab = play_once_bitten()
  tab.visit(kettle_link)
  play(tab, "Do nothing", "Get on with the washing")
  choose_scene(tab, :watched_pot)
  go_back_to(tab, "A Wrong Number")
  expect tab.is_visible("The parrot wins") and tally(tab)[0] == "3:50"
}

test "a move in a linked match counts even after it's been taken back, and after a reload" {
  tab = play_once_bitten()
  tab.visit(kettle_link)
  play(tab, "Do nothing", "Get on with the washing")
  tab.click("Take back")
  tab.reload()
  expect way_back(tab) == "Back to Once Bitten"
  choose_scene(tab, :watched_pot)
  go_back_to(tab, "A Wrong Number")
  expect_the_kettle(tab)
}

test "a linked match is set aside if nothing else is" {
  tab = open_in("friend", kettle_link)
  choose_scene(tab, :watched_pot)
  if each(true, false) { tab.reload() }
  go_back_to(tab, "A Wrong Number")
  expect_the_kettle(tab)
}

test "a linked match in one tab doesn't push out the match that another has set aside" {
  (mine, linked) = (open_page(), open_tab(kettle_link))
  choose_scene(mine, :once_bitten)
  play(mine, "silence", "Keep quiet")
  choose_scene(mine, :vicar)
  linked.click("Start again")
  expect way_back(linked) == "Back to A Wrong Number"
  mine.reload()
  expect way_back(mine) == "Back to Once Bitten"
}

// A match as the player sees it. Its link has the scene, the moves and the settings.
data Seen { title: Text, link: Text, can_be_reopened: Bool }

// What should be set aside, by README.md's rules and from what the player has done.
data Ledger { set_aside: Seen? = none, can_be_reopened: Bool = false }

// Call this just before the tab's match is replaced.
fn Ledger.note_replacement(edit self, tab: BrowserTab) {
  link = copy_link(tab)
  has_a_round = not link.starts_with("/#00") and not link.starts_with("/#01")
  if has_a_round and (@set_aside is none or not @can_be_reopened) {
    @set_aside = Seen { title: title(tab), link, can_be_reopened: @can_be_reopened }
  }
}

fn Ledger.go_back(edit self, tab: BrowserTab) {
  earlier = @set_aside.take() else return
  @note_replacement(tab)
  go_back_to(tab, earlier.title)
  expect copy_link(tab) == earlier.link
  @can_be_reopened = earlier.can_be_reopened
}

fn Ledger.take_some_step(edit self, tab: BrowserTab, edit dice: random.Rng) {
  scene = Scene.all[dice.below(Scene.all.size)]
  match dice.below(14) {
    0..=2 => {
      @note_replacement(tab)
      tab.visit("/#{code_for(wander(:scene(scene), u32(dice.below(1000))).record)}")
      @can_be_reopened = true
    }
    3 => {
      @note_replacement(tab)
      choose_scene(tab, scene)
      @can_be_reopened = false
    }
    4 => {
      @note_replacement(tab)
      tab.click("Start again")
    }
    5 | 6 => if tab.is_visible("Read the notices") {
      tab.click("Read the notices")
      second_try = css(".notices li:has([aria-pressed=true]) .try-again")
      if tab.is_visible(second_try) {
        @note_replacement(tab)
        tab.click(second_try)
      }
    }
    7 => @go_back(tab)
    8 => tab.reload()
    9 => if tab.is_enabled("Take back") { tab.click("Take back") }
    10 => tab.type("You play", Casting.all[dice.below(Casting.all.size)].title)
    11 => tab.type("The page is", Skill.all[dice.below(Skill.all.size)].title)
    else => if tab.is_enabled("Prompt me") {
      tab.click(css(".option:last-child"))
      tab.click(css(".turn .primary"))
      @can_be_reopened = false
    }
  }
}

test "the right match is set aside through any mix of links, moves and replacements" {
  set_time_limit(3m)
  var dice = random.new(u32(each(0..6))), ledger = Ledger {}
  tab = open_page()
  for _ in 0..40 {
    ledger.take_some_step(tab, edit dice)
    let_the_page_play(tab)
    expect way_back(tab) == ledger.set_aside.map(it => "Back to {it.title}")
  }

  tab.reload()
  ledger.go_back(tab)
}
