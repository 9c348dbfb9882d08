// These compare the prize and the opening ring with a slow model, which is written from README.md.
import random
import test_tabs { BrowserTab, css }
import ./audio/output { Loudspeaker }
import ./game { choose_by_rules, choose_on_page, heading }
import ./rules/choices { Choice, best_choice }
import ./rules/contest { Contest }
import ./rules/household { Side }
import ./rules/opponent { Skill }
import ./rules/parts { Casting, only, plays }
import ./rules/scenes { Scene }
import ./steps { Earplugs, choose_scene, let_the_page_play, open_page, prize }

with test_tabs, Loudspeaker = Earplugs {}

// A match as a scorer would keep it: the settings, and each move that hasn't been taken back.
data Entry { before: Contest, side: Side, part: Casting, level: Skill }

data Scorecard {
  scene: Scene,
  mirror: Contest,
  part: Casting,
  level: Skill,
  moves: List<Entry> = [],
}

fn Scorecard.note(edit self, choice: Choice) {
  side = @mirror.turn.side() else panic("the match is open")
  @moves.push(Entry { before: @mirror, side, part: @part, level: @level })
  choose_by_rules(edit @mirror, choice)
}

// This is the rule as README.md gives it.
fn Scorecard.winnings(self) -> Int {
  if @mirror.turn != :over(@scene.lead) { return 0 }
  if @moves.any(move => move.part.name != @scene.lead.name) { return 0 }
  if @moves.any(move => move.level == :dozy) { return 1 }
  if @moves.any(move => move.level == :wily) { 2 } else { 3 }
}

// What a win would pay if the player made every move from here at the present settings, and why
// that's less than the skill pays.
fn Scorecard.prize_on_offer(self) -> Text {
  lead = @scene.lead.name
  if @part.name != lead {
    return "No biscuits to be won. They're for playing just the {lead}."
  }

  if @moves.any(move => move.part.name != lead) {
    return "No biscuits to be won. You haven't played just the {lead}."
  }

  levels = @moves.map(move => move.level) + [@level]
  lowest = Skill.all.first_where(level => levels.has(level)) else panic("there's a skill")
  reason = if lowest == @level { "" } else { " A move was made against {lowest.title}." }
  "{["One biscuit", "Two biscuits", "Three biscuits"][Int(lowest)]} to be won.{reason}"
}

// Notes the page's reply, if it has one to make, and compares the page with the card.
fn Scorecard.check(edit self, tab: BrowserTab) {
  if @mirror.turn.side() is some(side) and not plays(@part, side) {
    @note(best_choice(@mirror.house, @mirror.turn, @level))
  }

  let_the_page_play(tab)
  expect tab.texts(css(".turn h2")) == [heading(@mirror.turn)]
  expect tab.count(css(".desk .won")) == @winnings()
  expect prize(tab) == (if @mirror.turn is :over(_) { none } else { some(@prize_on_offer()) })
}

fn Scorecard.set(edit self, tab: BrowserTab, part: Casting, level: Skill) {
  tab.type("The page is", level.title)
  if @part == :housekeeper
      and level != @level
      and @moves is [opening]
      and opening.part != :parrot
      and opening.part != :both {
    @mirror = opening.before
    @moves.clear()
  }

  tab.type("You play", part.title)
  @part = part
  @level = level
  @check(tab)
}

fn Scorecard.play_well(edit self, tab: BrowserTab) {
  choice = best_choice(@mirror.house, @mirror.turn, :flawless)
  choose_on_page(tab, choice)
  @note(choice)
  @check(tab)
}

fn Scorecard.take_back(edit self, tab: BrowserTab) {
  latest = @moves.find_last_where(move => plays(@part, move.side)) else return
  tab.click("Take back")
  @mirror = @moves[latest].before
  @moves.truncate(latest)
  @check(tab)
}

test "a win pays by the moves that led to it, whatever else was tried and taken back" {
  set_time_limit(3m)
  scene = each(Scene.wrong_number, :watched_pot)
  var dice = random.new(u32(each(0..6)))
  tab = open_page()
  tab.type("The page is", "Flawless")
  choose_scene(tab, scene)
  var card = Scorecard {
    scene,
    mirror: Contest(scene.opening()),
    part: only(scene.lead),
    level: :flawless,
  }

  card.check(tab)
  while card.mirror.turn is not :over(_) {
    // A detour is a move or two at any settings. Most are taken back, and some are left standing.
    if dice.below(2) == 0 {
      kept = card.moves.size + (if dice.below(4) == 0 { 2 } else { 0 })
      card.set(tab, [Casting.parrot, :housekeeper, :both][dice.below(3)], Skill.all[dice.below(3)])
      for _ in 0..=dice.below(2) {
        if card.mirror.turn is not :over(_) { card.play_well(tab) }
      }

      if dice.below(2) == 0 { card.set(tab, :both, card.level) }
      for _ in 0..5 {
        if card.moves.size > kept { card.take_back(tab) }
      }

      card.set(tab, only(scene.lead), :flawless)
    } else {
      card.play_well(tab)
    }
  }
}

test "a new skill withdraws just the page's own opening ring, and just for Mrs Latch's player" {
  set_time_limit(3m)
  (rung_as, part) = (each(Casting.housekeeper, :both), each(Casting.housekeeper, :parrot, :both))
  (first, second) = each((Skill.dozy, Skill.flawless), (Skill.flawless, Skill.wily))
  tab = open_page()
  tab.type("The page is", first.title)
  choose_scene(tab, :watched_pot)
  mirror = Contest(Scene.watched_pot.opening())
  var card = Scorecard { scene: :watched_pot, mirror, part: :housekeeper, level: first }
  card.set(tab, rung_as, first)
  if rung_as == :both { card.play_well(tab) }
  card.set(tab, part, first)
  card.set(tab, part, second)

  // Once she has answered, a new skill withdraws nothing until that's taken back.
  card.set(tab, :housekeeper, second)
  card.play_well(tab)
  card.set(tab, :housekeeper, first)
  card.take_back(tab)
  card.set(tab, :housekeeper, second)
}
