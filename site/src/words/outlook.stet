// Says what a resident will do in a round, and why.
import ../rules/cast { Resident }
import ../rules/contest { Round }
import ../rules/house { tin_room }
import ../rules/household { Household }
import ./names { name }

pub fn outlook(round: Round, who: Resident) -> Text {
  "{reason(round, who)}{old_errand(round, who)} {walking(round, who)}"
}

pub fn whereabouts(house: Household, who: Resident) -> Text {
  match house.errand(who) {
    :idle => "Is {house.room(who).place()}."
    :answering(trick) => "Is {house.room(who).place()}, on the way to the {trick.name}."
    :called_back => "Is {house.room(who).place()}, on the way back to the tin."
  }
}

// How things stand in the parlour.
pub fn tin_report(house: Household) -> Text {
  guards = Resident.all.filter(who => who != :dog and house.room(who) == tin_room)
  if not guards.is_empty() {
    return "the tin is guarded by {guards.map(name).join(" and ")}"
  }

  if house.room(:dog) == tin_room {
    "the dog is alone with the biscuits"
  } else {
    "the tin is unguarded, but the dog is elsewhere"
  }
}

fn reason(round: Round, who: Resident) -> Text {
  reaction = round.report.reactions[Int(who)]
  if reaction == :obeys_call { return "Is called back." }
  trick = round.exchange.trick else return "Hears nothing."
  loudness = trick.loudness(round.before.room(who), round.shut_for_second_ring())
  match reaction {
    :believes => "Hears it at {loudness}."
    :disbelieves => "Doesn't believe it."
    else => "Can't hear it at {loudness}."
  }
}

// Somebody whom this round doesn't turn aside goes on with what they were doing.
fn old_errand(round: Round, who: Resident) -> Text {
  if round.report.reactions[Int(who)] is :believes | :obeys_call { return "" }
  match round.before.errand(who) {
    :idle => ""
    :answering(trick) => " Carries on to the {trick.name}."
    :called_back => " Carries on to the tin."
  }
}

fn walking(round: Round, who: Resident) -> Text {
  walk = round.report.walks[Int(who)]
  var text = if walk.steps.is_empty() {
    "Stays {round.after.room(who).place()}"
  } else {
    "Goes {walk.steps.map(step => "→ {step.to.title}").join(" ")}"
  }

  if walk.opened_door { text.add(", opening the door") }
  if walk.discovered is not none { text.add(", and loses 1 trust") }
  "{text}."
}
