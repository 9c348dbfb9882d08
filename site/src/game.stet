// The match in progress, and what the player is thinking of doing in it.
import ./background { in_background }
import ./critic
import ./prizes
import ./rules/choices { Choice, advice, best_choice }
import ./rules/contest { Round, Turn, rehearse }
import ./rules/household { Household, Side }
import ./rules/matches { Match }
import ./rules/opponent { Skill }
import ./rules/parts { Casting, only, plays }
import ./rules/prize { prize_for }
import ./rules/round { Exchange }
import ./rules/scenes { Scene }
import ./shelf
import ./show

pub live production = shelf.current.production
pub live casting = shelf.current.record.settings.casting
pub live skill = shelf.current.record.settings.skill
pub live contest = shelf.current.contest
pub live prize = prize_for(shelf.current)

// A move is picked first and then confirmed, so that its forecast can be read on a touch screen.
pub var picked: Choice? = none
var hovered: Choice? = none
live considered = @hovered else @picked

// The prompter's move, if the player has asked for it, and whether it wins against flawless play.
var whisper: (Choice, Bool)? = none

// The verdict is on that move alone, so it's withheld while the forecast is of another.
pub live can_still_win: Bool? = if @whisper is some((choice, wins)) and @considered == choice {
  wins
} else {
  none
}

// Nobody may move until the stage has caught up.
live side_to_move = if show.is_acting { none } else { @contest.turn.side() }

pub live is_players_turn = @side_to_move is some(side) and plays(@casting, side)
pub live is_pages_turn = @side_to_move is some(side) and not plays(@casting, side)
pub live is_underdog = @casting == only(@production.lead.other())
pub live can_take_back = side_to_take_back() is some(side) and @contest.has_moved(side)

pub live forecast = if critic.notice is some(notice) and critic.picked is some((_, choice)) {
  forecast_for(notice.house, notice.turn, choice)
} else if @is_players_turn {
  forecast_for(@contest.house, @contest.turn, @considered)
} else {
  none
}

pub fn can_pick(choice: Choice) -> Bool { @is_players_turn and shelf.current.allows(choice) }

pub fn pick(choice: Choice) {
  if not can_pick(choice) { return }
  @picked = choice
  @hovered = none
}

pub fn hover(choice: Choice) {
  if can_pick(choice) { @hovered = choice }
}

pub fn stop_hovering() { @hovered = none }

pub fn confirm() {
  if @picked is some(choice) { play(choice) }
}

// Picks the best move for the player, who still has to confirm it.
pub action prompt() {
  skip if running

  if not @is_players_turn { return }
  (house, turn) = (@contest.house, @contest.turn)
  (choice, wins) = await in_background(() => advice(house, turn))
  pick(choice)
  @whisper = (choice, wins)
}

pub fn take_back() {
  if not @can_take_back { return }
  side = side_to_take_back() else return
  shelf.change(it => it.take_back(side))
  reset_stage()
}

pub fn begin(scene: Scene) { switch_to(at_present_skill(Match(:scene(scene)))) }

// Puts on a match that has just the moves before the one at this place.
pub fn try_again(at: Size) { switch_to(shelf.current.rewound(at)) }

pub fn go_back() {
  if shelf.take_set_aside() is some(earlier) { switch_to(earlier) }
}

// A match that came by a link keeps its own skill.
pub fn receive(sent: Match) { switch_to(sent) }

// This asks for no other match, so a scene that's being made up still opens when it's ready.
pub fn restart() { replace_match(shelf.current.restarted()) }

pub action make_up_scene(lead: Side) {
  restart if running

  seed = u32(Random.below(1_000_000_000))
  made_up = await in_background(() => Match(:made_up(lead, seed)))
  replace_match(at_present_skill(made_up))
}

// The player has asked for this match, so a scene that they asked for earlier is called off.
fn switch_to(next: Match) {
  make_up_scene.stop()
  replace_match(next)
}

fn replace_match(next: Match) {
  shelf.put_on(next)
  reset_stage()
}

fn at_present_skill(take fresh: Match) -> Match {
  fresh.set_skill(@skill)
  fresh
}

pub fn recast(new_casting: Casting) {
  shelf.change(it => it.recast(new_casting))
  forget_choice()
}

pub fn set_skill(new_skill: Skill) {
  moves_before = @contest.move_count()
  shelf.change(it => it.set_skill(new_skill))
  if @contest.move_count() < moves_before { reset_stage() }
}

task play_for_the_page {
  run while @is_pages_turn
  restart on @contest, @skill

  (house, turn, level) = (@contest.house, @contest.turn, @skill)
  play(await in_background(() => best_choice(house, turn, level)))
}

fn play(choice: Choice) {
  shelf.change(it => it.play(choice))
  if @contest.turn == :over(@production.lead) and @production.scene is some(scene) {
    prizes.award(scene, @prize)
  }

  forget_choice()
}

// The match has changed by something other than a move, so there's nothing to act.
fn reset_stage() {
  critic.close()
  show.catch_up()
  forget_choice()
}

fn forget_choice() {
  prompt.stop()
  @whisper = none
  @picked = none
  @hovered = none
}

// Until the housekeeper has chosen, the forecast supposes that she does nothing.
fn forecast_for(house: Household, turn: Turn, choice: Choice?) -> Round? {
  exchange = match (turn, choice) {
    (:parrot, some(:ring(trick))) => Exchange { trick, answer: :wait }
    (:housekeeper(trick), some(:answer(answer))) => Exchange { trick, answer }
    (:housekeeper(trick), _) => Exchange { trick, answer: :wait }
    else => return none
  }

  rehearse(house, exchange)
}

fn side_to_take_back() -> Side? {
  match @casting {
    :parrot => :parrot
    :housekeeper => :housekeeper
    :both => if @contest.turn is :housekeeper(_) { :parrot } else { :housekeeper }
    :neither => none
  }
}
