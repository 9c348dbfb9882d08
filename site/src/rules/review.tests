import ./contest { random_match }
import ./scenes { Scene }

// What follows is a slow critic, who marks as README.md says. He remembers nothing, and asks of
// each side in turn whether it can win against any defence.
fn legal_moves(contest: Contest) -> List<Choice> {
  if contest.turn == :parrot {
    return [:ring(:doorbell), :ring(:kettle), :ring(:telephone), :ring(none)]
  }

  before_doors: List<Answer> = [:call(:colonel), :call(:aunt), :call(:tilly), :wait]
  answers = before_doors + Door.all.map(door => Answer.shut(door))
  answers.filter(answer => contest.house.allows(answer)).map(answer => Choice.answer(answer))
}

fn after_move(take contest: Contest, choice: Choice) -> Contest {
  match choice {
    :ring(trick) => contest.ring(trick)
    :answer(answer) => contest.answer(answer)
  }

  contest
}

fn has_the_win(side: Side, contest: Contest) -> Bool {
  mover = contest.turn.side() else return contest.turn == :over(side)
  if mover == side {
    legal_moves(contest).any(choice => has_the_win(side, after_move(contest, choice)))
  } else {
    legal_moves(contest).all(choice => has_the_win(side, after_move(contest, choice)))
  }
}

fn slow_mark(contest: Contest, choice: Choice) -> Mark {
  side = contest.turn.side() else panic("the match is open")
  if not has_the_win(side, contest) { return :no_hope }
  if has_the_win(side, after_move(contest, choice)) { return :on_course }
  :blunder(legal_moves(contest).filter(other => has_the_win(side, after_move(contest, other))))
}

test "the last three rounds of a match are marked as a slow critic marks them" {
  set_time_limit(2m)
  played = random_match(Scene.all[each(0..6)], u32(each(0..6)))
  notices = Review(played).notices
  expect notices.size == played.move_count()
  var contest = Contest(played.opening())
  for notice in notices {
    expect notice.house == contest.house and notice.turn == contest.turn
    expect notice.side() == contest.turn.side()
    if contest.house.rounds_left <= 3 { expect notice.mark == slow_mark(contest, notice.choice) }
    contest = after_move(contest, notice.choice)
  }

  expect contest == played
}

test "the win starts with the scene's lead, changes hands at each blunder, and ends with the winner" {
  set_time_limit(2m)
  scene = Scene.all[each(0..6)]
  played = random_match(scene, u32(each(0..3)))
  var holder = scene.lead
  for notice in Review(played).notices {
    expect (notice.mark == :no_hope) == (notice.side() != holder)
    if notice.mark is :blunder(_) { holder = holder.other() }
  }

  expect played.turn == :over(holder)
}

test "the turning point is the last blunder, though the winner may have made an earlier one" {
  var contest = Contest(Scene.vicar.opening())
  for answer in [Answer.shut(:study_hatch), :call(:colonel), :wait] {
    contest.ring(:telephone)
    contest.answer(answer)
  }

  review = Review(contest)
  expect contest.turn == :over(:parrot)
  expect review.notices[0].mark == :blunder([:ring(:doorbell)])
  expect review.notices[3].mark == :blunder([:answer(:call(:aunt)), :answer(:call(:tilly))])
  expect review.turning_point() == 3
}

test "a review is about its own match, and not one that has been taken back" {
  var contest = random_match(:wrong_number, 0)
  review = Review(contest)
  expect review.is_about(contest)
  contest.take_back(:housekeeper)
  expect not review.is_about(contest)
}
