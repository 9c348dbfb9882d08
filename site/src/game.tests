// The page's own play. Some of these play a match on the page and by the rules alone, side by side.
import random
import test_tabs { BrowserTab, css, wait }
import ./audio/output { Loudspeaker }
import ./rules/cast { Resident, Trick }
import ./rules/contest { Contest, Turn }
import ./rules/house { Door }
import ./rules/household { Answer, Household }
import ./steps {
  Earplugs, choose_scene, control_for, leave_the_lists, open_page, open_programme, tally,
}

with test_tabs, Loudspeaker = Earplugs {}

pub fn choose_on_page(tab: BrowserTab, choice: Choice) {
  tab.click(control_for(choice))
  tab.click(css(".turn .primary"))
}

pub fn choose_by_rules(edit mirror: Contest, choice: Choice) {
  match choice {
    :ring(trick) => mirror.ring(trick)
    :answer(answer) => mirror.answer(answer)
  }
}

fn expect_shown(tab: BrowserTab, house: Household) {
  expect tally(tab)[1].starts_with("{house.rounds_left} round")
  expect tally(tab)[2].starts_with("Mrs Latch has {house.calls_left} call")
  for who in Resident.all {
    room = house.room(who)
    expect tab.attribute(css(".actor.{who.name}"), "transform")
      == "translate({112 + 300 * room.column + 51 * Int(who)} {358 + 200 * room.floor})"
    for trick in Trick.all {
      expect tab.count(css(".resident.{who.name} .{trick.name} .full")) == house.trust(who, trick)
    }
  }

  shut_doors = Door.all.filter(door => tab.count(css(".door.shut[data-door={door.name}]")) == 1)
  expect shut_doors == Door.all.filter(door => house.shut == door)
}

// The player takes `part`, and plays it as well as the page would at the skill `player`.
fn play_match(tab: BrowserTab, scene: Scene, part: Side, player: Skill, page: Skill) -> Household {
  tab.type("The page is", page.title)
  choose_scene(tab, scene)
  tab.type("You play", "The {part.name}")
  var mirror = Contest(scene.opening())
  while mirror.turn.side() is some(side) {
    choice = best_choice(mirror.house, mirror.turn, if side == part { player } else { page })
    if side == part {
      wait(40s)
      expect_shown(tab, mirror.house)
      choose_on_page(tab, choice)
    }

    choose_by_rules(edit mirror, choice)
  }

  wait(40s)
  expect_shown(tab, mirror.house)
  mirror.house
}

test "the page answers at the chosen skill, and a win pays by that skill" {
  set_time_limit(2m)
  (page, verdict, time, biscuits) = each(
    (Skill.dozy, "The parrot wins", "3:50", 1),
    (Skill.wily, "The parrot wins", "4:00", 2),
    (Skill.flawless, "The housekeeper wins", "4:00", 0),
  )
  tab = open_page()
  _ = play_match(tab, :once_bitten, :parrot, :dozy, page)
  expect tab.texts(css(".verdict")) == [verdict] and tally(tab)[0] == time
  expect tab.count(css(".desk .won")) == biscuits
}

test "the page rings at the chosen skill, and a win in the other part pays nothing" {
  set_time_limit(2m)
  (page, verdict, shut) = each<(Skill, Str, Door?)>(
    (Skill.dozy, "The housekeeper wins", some(Door.dining_door)),
    (Skill.wily, "The housekeeper wins", none),
    (Skill.flawless, "The parrot wins", none),
  )
  tab = open_page()
  ending = play_match(tab, :vicar, :housekeeper, :wily, page)
  expect tab.texts(css(".verdict")) == [verdict] and ending.shut == shut
  open_programme(tab)
  expect tab.count(css(".won")) == 0
}

test "changing the skill while the page is thinking makes it think again" {
  tab = open_page()
  tab.type("The page is", "Dozy")
  choose_scene(tab, :once_bitten)
  choose_on_page(tab, :ring(:kettle))
  tab.click("Skip")
  expect tab.is_visible("The page is thinking…")
  tab.type("The page is", "Flawless")
  wait(1s)

  // A dozy page would have slammed the dining room door.
  expect tab.texts(css(".caption")) == ["Mrs Latch slams the kitchen hatch."]
}

test "starting again while the page is thinking drops its answer" {
  tab = open_page()
  tab.click("telephone")
  tab.click("Do the telephone")
  tab.click("Skip")
  expect tab.is_visible("The page is thinking…")
  tab.click("Start again")
  wait(40s)
  expect tally(tab) == ["3:40", "4 rounds until tea", "Mrs Latch has 1 call"]
}

test "a flawless page opens The Last Biscuit with the doorbell" {
  tab = open_page()
  tab.type("The page is", "Flawless")
  choose_scene(tab, :last_biscuit)
  wait(5s)
  expect tab.is_visible("Mrs Latch, the doorbell will ring again")
}

test "the page can play both sides" {
  tab = open_page()
  tab.type("You play", "Nobody, just watch")
  wait(2m)
  expect tab.is_visible("The parrot wins")
}

// What the keys 1 to 4 stand for, on each side.
pub const rings_by_key: [Trick?; 4] = [some(:doorbell), some(:kettle), some(:telephone), none]
const answers_by_key: [Answer; 4] = [:call(:colonel), :call(:aunt), :call(:tilly), :wait]

// Tries a move at random, which may be a call that's refused.
fn try_some_move(tab: BrowserTab, mirror: Contest, edit dice: random.Rng) -> Choice {
  door = Door.all[dice.below(Door.all.size)]
  if mirror.turn is :housekeeper(_) and mirror.house.shut != door and dice.below(3) == 0 {
    choose_on_page(tab, :answer(:shut(door)))
    return :answer(:shut(door))
  }

  key = dice.below(4)
  tab.press("{key + 1}")
  tab.press("g")
  if mirror.turn == :parrot { :ring(rings_by_key[key]) } else { :answer(answers_by_key[key]) }
}

test "the page keeps to the rules through any mix of moves, take-backs and fresh starts" {
  set_time_limit(3m)
  (part, pages_side) = each<(Casting, Side?)>(
    (:parrot, some(:housekeeper)),
    (:housekeeper, some(:parrot)),
    (:both, none),
  )
  tab = open_page()
  choose_scene(tab, :full_house)
  tab.type("You play", part.title)
  leave_the_lists(tab)

  // `earlier` has the match as it stood before each of the player's moves.
  fresh = Contest(Scene.full_house.opening())
  var dice = random.new(u32(Int(part))), mirror = copy fresh, earlier = List<Contest>()
  for _ in 0..50 {
    if mirror.turn.side() is some(side) and pages_side == side {
      choose_by_rules(edit mirror, best_choice(mirror.house, mirror.turn, :wily))
    }

    wait(30s)
    expect_shown(tab, mirror.house)
    expect tab.texts(css(".turn h2")) == [heading(mirror.turn)]
    expect tab.is_disabled("Take back") == earlier.is_empty()
    match dice.below(12) {
      0 => {
        tab.click("Start again")
        mirror = copy fresh
        earlier.clear()
      }
      1..=3 => {
        tab.press("u")
        if earlier.pop() is some(before) { mirror = before }
      }
      else => {
        before = copy mirror
        choose_by_rules(edit mirror, try_some_move(tab, before, edit dice))
        if mirror != before { earlier.push(before) }
      }
    }
  }
}

pub fn heading(turn: Turn) -> Text {
  match turn {
    :parrot => "Parrot, pick a noise"
    :housekeeper(some(trick)) => "Mrs Latch, the {trick.name} will ring again"
    :housekeeper(none) => "Mrs Latch, the parrot is keeping quiet"
    :over(winner) => "The {winner.name} wins"
  }
}
