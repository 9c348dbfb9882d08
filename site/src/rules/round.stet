// One round. The parrot rings once, the housekeeper answers, the parrot rings again, and whoever
// hears that second ring walks. The match, the forecast and the opponent all call `play_round`.
import ./cast { Resident, Trick, call_volume, is_by_the_card }
import ./distances { sound_loss }
import ./house { Door, Exit, Room, is_path, passes_through }
import ./household { Answer, Household }
import ./walker { Errand, Walker }

// A round's two moves: the parrot's and the housekeeper's. `trick` is none if he keeps quiet.
pub data Exchange { trick: Trick?, answer: Answer }

// What a resident makes of the second ring.
pub type Reaction = hears_nothing | obeys_call | disbelieves | believes

pub data Walk { steps: List<Exit> = [], opened_door: Bool = false, discovered: Trick? = none }

// What happened in a round. Each array has an item for each Resident.
pub data Report { reactions: [Reaction; 4], walks: [Walk; 4] }

pub fn play_round(edit house: Household, exchange: Exchange) -> Report {
  require house.rounds_left > 0 and house.allows(exchange.answer)

  // Every legal exchange can be played, so the claims below leave none out.
  claim never panics
  claim terminates

  // A resident goes after a trick just when it's loud enough for them through the doors as the
  // housekeeper has left them, they still trust it, and she hasn't called them.
  spec doors = if exchange.answer is :shut(door) { some(door) } else { old house.shut }
  claim every who: Resident {
    (result.reactions[Int(who)] == :believes)
      == (exchange.trick is some(trick)
        and trick.volume - sound_loss(trick.source, old house.room(who), doors) >= who.hearing
        and old house.trust(who, trick) > 0
        and exchange.answer != :call(who))
  }

  // Nobody is said to disbelieve a trick unless they've heard it, and have no trust left in it.
  claim every who: Resident {
    (result.reactions[Int(who)] == :disbelieves)
      == (exchange.trick is some(trick)
        and trick.volume - sound_loss(trick.source, old house.room(who), doors) >= who.hearing
        and old house.trust(who, trick) == 0
        and exchange.answer != :call(who))
  }

  // A call is always obeyed, and the housekeeper's voice has to get through the doors too.
  claim every who: Resident {
    (result.reactions[Int(who)] == :obeys_call) == (exchange.answer == :call(who))
  }

  claim every who: Resident {
    if result.reactions[Int(who)] == :obeys_call {
      exchange.answer == :call(who)
        and call_volume - sound_loss(:laundry, old house.room(who), doors) >= who.hearing
    }
  }

  // Nobody sets out after a sound in any other way.
  claim every who: Resident {
    if house.errand(who) is :answering(_) and house.errand(who) != old house.errand(who) {
      result.reactions[Int(who)] == :believes
    }
  }

  // A trick is discovered just when somebody who is following it ends the round at its source.
  claim every who: Resident {
    every trick: Trick {
      (result.walks[Int(who)].discovered == trick)
        == (house.room(who) == trick.source
          and errand_after(result.reactions[Int(who)], exchange, old house.errand(who))
            == :answering(trick))
    }
  }

  // Trust falls by one for each discovered trick, and never changes otherwise.
  claim every who: Resident {
    every trick: Trick {
      house.trust(who, trick)
        == old house.trust(who, trick)
          - (if result.walks[Int(who)].discovered == trick { 1 } else { 0 })
    }
  }

  // Nobody gets anywhere but by walking through doors, at no more than their pace.
  claim every who: Resident {
    is_path(old house.room(who), result.walks[Int(who)].steps, house.room(who))
      and result.walks[Int(who)].steps.size <= who.pace
  }

  // Everyone walks toward their goal by their own card, as far as they can, through the doors as
  // they find them. Somebody who has no goal stays put.
  claim every who: Resident {
    if goal_of(who, errand_after(result.reactions[Int(who)], exchange, old house.errand(who)))
        is some(goal) {
      is_by_the_card(
        who,
        old house.room(who),
        goal,
        still_shut(doors, result, Int(who)),
        result.walks[Int(who)].steps,
      )
    } else {
      result.walks[Int(who)].steps.is_empty()
    }
  }

  // An errand lasts until they arrive.
  claim every who: Resident {
    errand = errand_after(result.reactions[Int(who)], exchange, old house.errand(who))
    house.errand(who) == (if goal_of(who, errand) == house.room(who) { :idle } else { errand })
  }

  // The shut door stays shut until somebody walks through it, and that's who is said to open it.
  claim house.shut == still_shut(doors, result, 4)
  claim every who: Resident {
    result.walks[Int(who)].opened_door
      == passes_through(result.walks[Int(who)].steps, still_shut(doors, result, Int(who)))
  }

  // Tilly and the dog never open it.
  claim not result.walks[Int(Resident.tilly)].opened_door
  claim not result.walks[Int(Resident.dog)].opened_door

  // Tea always gets nearer, and every call is counted.
  claim house.rounds_left == old house.rounds_left - 1
  claim house.calls_left == old house.calls_left - (if exchange.answer is :call(_) { 1 } else { 0 })

  match exchange.answer {
    :wait => {}
    :shut(door) => house.shut = door  // The draught blows open the one that was shut before.
    :call(_) => house.calls_left -= 1
  }

  house.rounds_left -= 1

  // Everyone listens before anyone walks, since a walker may open the door.
  reactions = [
    listen(:colonel, edit house.walkers[0], house.shut, exchange),
    listen(:aunt, edit house.walkers[1], house.shut, exchange),
    listen(:tilly, edit house.walkers[2], house.shut, exchange),
    listen(:dog, edit house.walkers[3], house.shut, exchange),
  ]
  walks = [
    walk(:colonel, edit house.walkers[0], edit house.shut),
    walk(:aunt, edit house.walkers[1], edit house.shut),
    walk(:tilly, edit house.walkers[2], edit house.shut),
    walk(:dog, edit house.walkers[3], edit house.shut),
  ]
  Report { reactions, walks }
}

// What `play_round` reports, and the house that it leaves. A claim can't call it directly, since it
// edits its argument.
pub spec fn outcome(before: Household, exchange: Exchange) -> (Report, Household) {
  opaque

  require before.rounds_left > 0 and before.allows(exchange.answer)
  claim result.1.rounds_left == before.rounds_left - 1

  var house = before
  report = play_round(edit house, exchange)
  (report, house)
}

fn listen(who: Resident, edit walker: Walker, shut: Door?, exchange: Exchange) -> Reaction {
  if exchange.answer == :call(who) {
    walker.turn_back()
    return :obeys_call
  }

  trick = exchange.trick else return :hears_nothing
  if trick.loudness(walker.room, shut) < who.hearing { return :hears_nothing }
  if walker.hear(trick) { :believes } else { :disbelieves }
}

fn walk(who: Resident, edit walker: Walker, edit shut: Door?) -> Walk {
  claim is_path(old walker.room, result.steps, walker.room) and result.steps.size <= who.pace
  claim if goal_of(who, old walker.errand) is some(goal) {
    is_by_the_card(who, old walker.room, goal, old shut, result.steps)
  } else {
    result.steps.is_empty()
  }

  claim result.opened_door == passes_through(result.steps, old shut)

  goal = walker.errand.goal(who) else return Walk {}
  steps = who.route(walker.room, goal, shut)
  var opened_door = false
  if steps.last() is some(last) {
    walker.enter(last.to)
    opened_door = shut == last.door
  }

  if opened_door { shut = none }
  discovered = if walker.room == goal { walker.arrive() } else { none }
  Walk { steps, opened_door, discovered }
}

spec fn errand_after(reaction: Reaction, exchange: Exchange, before: Errand) -> Errand {
  if reaction == :obeys_call { return :called_back }
  if reaction == :believes and exchange.trick is some(trick) { :answering(trick) } else { before }
}

spec fn goal_of(who: Resident, errand: Errand) -> Room? {
  if errand is :answering(trick) { return trick.source }
  if errand == :called_back { some(:parlour) } else { who.haunt }
}

// The door that's shut once the first `count` residents have walked.
spec fn still_shut(shut: Door?, report: Report, count: Int) -> Door? {
  is_opened = any i in 0..4 { i < count and passes_through(report.walks[i].steps, shut) }
  if is_opened { none } else { shut }
}
