import random
import ./scenes { Scene }

// A whole match of legal moves, which the seed chooses.
pub fn random_match(scene: Scene, seed: u32) -> Contest {
  var dice = random.new(seed), contest = Contest(scene.opening())
  while contest.turn == :parrot {
    contest.ring(Trick.all.get(dice.below(4)))
    answers = contest.house.answers()
    contest.answer(answers[dice.below(answers.size)])
  }

  contest
}

// There are enough of these to have every kind of beat, and both endings.
pub fn sample_matches() -> List<Contest> {
  Scene.all.flat_map(scene => List.filled_by(40, seed => random_match(scene, u32(seed))))
}

test "the sides take turns, and nothing moves once the match is won" {
  var contest = Contest(Scene.wrong_number.opening())
  contest.answer(:wait)
  contest.ring(:telephone)
  contest.ring(:kettle)
  contest.answer(:call(:dog))
  expect contest.turn == :housekeeper(:telephone) and contest.rounds.is_empty()

  contest.answer(:wait)
  contest.ring(:kettle)
  expect contest.turn == :over(:parrot) and contest.rounds.size == 1
}

test "taking back returns each side to its own last choice" {
  fresh = Contest(Scene.wrong_number.opening())
  var contest = copy fresh
  contest.ring(:telephone)
  rung = copy contest
  contest.answer(:wait)
  contest.take_back(:housekeeper)
  expect contest == rung
  contest.take_back(:housekeeper)
  expect contest == rung
  contest.take_back(:parrot)
  expect contest == fresh

  contest.ring(none)
  contest.answer(:call(:colonel))
  contest.take_back(:parrot)
  expect contest == fresh
}
