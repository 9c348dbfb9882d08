import ../rules/scenes { Scene }

test "a round is told in the order that it happened" {
  var contest = Contest(Scene.wrong_number.opening())
  contest.ring(:telephone)
  contest.answer(:shut(:study_door))
  expect script_of(contest).map(beat => beat.direction) == [
    "The curtain rises on a respectable household.",
    "The parrot does the telephone.",
    "Mrs Latch slams the study door.",
    "The parrot rings twice.",
    "Colonel Bourbon marches to the study.",
    "Colonel Bourbon's trust in the telephone falls to 2.",
    "Aunt Maud glides to the study.",
    "Aunt Maud's trust in the telephone falls to 1.",
    "Tilly hurtles to the study.",
    "Tilly's trust in the telephone falls to 2.",
    "Garibaldi is alone with the biscuits. Curtain.",
  ]
}

test "a script only grows at its end, and keeps up with the match" (
  scene: Scene,
  moves: List<(Trick?, Answer)>,
) {
  var contest = Contest(scene.opening())
  for (trick, answer) in moves {
    contest.ring(trick)
    earlier = script_of(contest)
    expect earlier.last()?.house == contest.house
    contest.answer(answer)
    expect script_of(contest)[..earlier.size] == earlier
  }
}
