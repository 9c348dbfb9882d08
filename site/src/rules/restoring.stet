// Gets a match back from its record, which may have been damaged or made up.
import ./matches { Match }
import ./record { Record }

// Plays a record through from its scene's opening. It's none if any move breaks the rules.
pub fn restore(record: Record) -> Match? {
  claim if result is some(restored) { restored.record == record }

  // Whatever match the record was taken from, that very match comes back.
  claim every left: Match {
    if left.record == record { result == left }
  }

  var replayed = Match(record.source)
  for played, entry in record.moves {
    invariant replayed.record.moves.size == played and replayed.record.is_start_of(record)

    prove every left: Match {
      if left.record == record { replayed.allows(entry.choice) }
    } by {
      if left.record == record { retraces(replayed, left, replayed.contest.rounds.size) }
    }

    if not replayed.allows(entry.choice) { return none }
    replayed.play(entry.choice)
  }

  restored = replayed.with_record(record)
  prove every left: Match {
    if left.record == record { restored == left }
  } by {
    if left.record == record { retraces(restored, left, restored.contest.rounds.size) }
  }

  restored
}

// The same moves in the same scene give the same rounds.
proof fn retraces(early: Match, late: Match, rounds: Size) {
  require early.record.is_start_of(late.record) and rounds <= early.contest.rounds.size
  decreases rounds
  claim every i in 0..rounds { early.contest.rounds[i] == late.contest.rounds[i] }

  if rounds > 0 { retraces(early, late, rounds - 1) }
}
