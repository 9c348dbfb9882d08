import ../rules/cast { Trick }
import ../rules/contest { Contest, sample_matches }
import ../rules/house { Room }
import ../rules/household { Answer }
import ../rules/scenes { Scene }
import ../rules/walker { Walker }

fn report_with(rooms: [Room; 4]) -> Text {
  var house = Household { walkers: [Walker(:hall, [1, 1, 1]); 4], calls_left: 1, rounds_left: 1 }
  for i, room in rooms { house.walkers[i].enter(room) }
  tin_report(house)
}

test report_with {
  [:parlour, :hall, :parlour, :parlour] => "the tin is guarded by Colonel Bourbon and Tilly"
  [:hall, :parlour, :study, :hall]      => "the tin is guarded by Aunt Maud"
  [:hall, :hall, :study, :parlour]      => "the dog is alone with the biscuits"
  [:hall, :hall, :study, :hall]         => "the tin is unguarded, but the dog is elsewhere"
}

test "a forecast gives the true reason, and says all that then happens" {
  for round in sample_matches().flat_map(contest => contest.rounds) {
    (before, after) = (round.before, round.after)
    shut = if round.exchange.answer is :shut(door) { some(door) } else { before.shut }
    for who in Resident.all {
      text = outlook(round, who)
      if round.exchange.answer == :call(who) {
        expect text.starts_with("Is called back.")
      } else if round.exchange.trick is some(trick) {
        loudness = trick.loudness(before.room(who), shut)
        (is_heard, is_trusted) = (loudness >= who.hearing, before.trust(who, trick) > 0)
        expect text.starts_with("Can't hear it at {loudness}.") == not is_heard
        expect text.starts_with("Doesn't believe it.") == (is_heard and not is_trusted)
        expect text.starts_with("Hears it at {loudness}.") == (is_heard and is_trusted)
      } else {
        expect text.starts_with("Hears nothing.")
      }

      if after.room(who) == before.room(who) {
        expect text.contains("Stays {after.room(who).place()}")
      } else {
        expect text.split_text("→ ").list().last()?.starts_with(after.room(who).title) == true
      }

      loses_trust = Trick.all.any(trick => after.trust(who, trick) < before.trust(who, trick))
      expect text.ends_with(", and loses 1 trust.") == loses_trust
    }

    openers = Resident.all.count(who => outlook(round, who).contains("opening the door"))
    expect openers == (if after.shut == shut { 0 } else { 1 })
  }
}

// Reads a card as a player would, and says where the resident is making for.
fn goal_by_the_card(text: Str, who: Resident, rung: Trick?) -> Room? {
  if text.contains("called back") or text.contains("to the tin") { return :parlour }
  if text.contains("Hears it") { return rung?.source }
  named = Trick.all.first_where(trick => text.contains("to the {trick.name}"))
  if named is some(trick) { trick.source } else { who.haunt }
}

test "a forecast tells the player where each resident is making for" {
  for round in sample_matches().flat_map(contest => contest.rounds) {
    for who in Resident.all {
      goal = match round.report.reactions[Int(who)] {
        :obeys_call => some(tin_room)
        :believes => round.exchange.trick?.source
        else => round.before.errand(who).goal(who)
      }

      expect goal_by_the_card(outlook(round, who), who, round.exchange.trick) == goal
    }
  }
}

test "somebody who was called from far off is said to carry on to the tin" {
  var contest = Contest(Scene.last_biscuit.opening())
  for answer in [Answer.call(:aunt), :wait] {
    contest.ring(none)
    contest.answer(answer)
  }

  expect outlook(contest.rounds[1], :aunt)
    == "Hears nothing. Carries on to the tin. Goes → parlour."
}
