import random
import ./cast { Trick }
import ./restoring { restore }
import ./scenes { Scene }

// A match of legal moves, take-backs and changes of settings, which may stop at any point.
pub fn wander(source: Source, seed: u32) -> Match {
  var dice = random.new(seed), wandering = Match(source)
  for _ in 0..dice.below(30) {
    answers = wandering.contest.house.answers()
    match (dice.below(8), wandering.contest.turn) {
      (0, _) => wandering.take_back(Side.all[dice.below(2)])
      (1, _) => wandering.recast(Casting.all[dice.below(4)])
      (2, _) => wandering.set_skill(Skill.all[dice.below(3)])
      (_, :parrot) => wandering.play(:ring(Trick.all.get(dice.below(4))))
      (_, :housekeeper(_)) => wandering.play(:answer(answers[dice.below(answers.size)]))
      (_, :over(_)) => {}
    }
  }

  wandering
}

test "a rewound match is the one that its first moves give" (scene: Scene, seed: u32) {
  whole = wander(:scene(scene), seed)
  for moves in 0..=whole.record.moves.size {
    expect restore(Record { ..whole.record, moves: whole.record.moves[..moves] })
      == whole.rewound(moves)
  }
}
