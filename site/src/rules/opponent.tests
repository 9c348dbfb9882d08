import ./scenes { Scene }

fn play_out(take house: Household, parrot: Skill, housekeeper: Skill) -> Side {
  loop {
    if house.winner() is some(side) { return side }
    trick = choose_trick(house, parrot)
    house = after(house, trick, choose_answer(house, trick, housekeeper))
  }
}

test "each scene is won by the side that it's written for, against flawless play" {
  set_time_limit(2m)
  for scene in Scene.all {
    house = scene.opening()
    expect house.winner() is none and house.rounds_left <= Skill.flawless.foresight
    expect rightful_winner(house) == scene.lead
    expect play_out(house, :flawless, :flawless) == scene.lead
  }
}

test "the last four scenes can't be won by looking one round ahead" {
  set_time_limit(2m)
  for scene in [Scene.vicar, :once_bitten] {
    expect play_out(scene.opening(), :dozy, :flawless) == :housekeeper
  }

  for scene in [Scene.full_house, :last_biscuit] {
    expect play_out(scene.opening(), :flawless, :dozy) == :parrot
  }
}

// This tries every line of play, and remembers nothing.
fn plain_parrot_wins(house: Household) -> Bool {
  if house.winner() is some(side) { return side == :parrot }
  tricks: List<Trick?> = [none, some(:doorbell), some(:kettle), some(:telephone)]
  tricks.any(trick => house.answers().all(answer => plain_parrot_wins(after(house, trick, answer))))
}

test "both sides find a win whenever a plain search does" (start: Household) {
  house = Household { ..start, rounds_left: 2, calls_left: start.calls_left % 3 }
  if house.winner() is not none { return }
  trick = choose_trick(house, :wily)
  can_hold = house.answers().any(answer => not plain_parrot_wins(after(house, trick, answer)))
  expect can_hold != plain_parrot_wins(house)
  expect can_hold != plain_parrot_wins(after(house, trick, choose_answer(house, trick, :wily)))
}

test "the housekeeper uses a door where one will do, and a call where none will" {
  house = Scene.wrong_number.opening()
  expect choose_answer(house, :kettle, :dozy) is :shut(:dining_door | :kitchen_hatch)
  expect choose_answer(house, :telephone, :dozy) is :call(_)
}

test "a flawless parrot opens The Last Biscuit with the doorbell, to which 14 answers of 15 lose" {
  set_time_limit(2m)
  house = Scene.last_biscuit.opening()
  tricks: List<Trick?> = [some(:doorbell), some(:kettle), some(:telephone), none]
  losing = tricks.map(trick => {
    house.answers().count(answer => rightful_winner(after(house, trick, answer)) == :parrot)
  })

  expect house.answers().size == 15 and losing == [14, 4, 4, 4]
  expect choose_trick(house, :flawless) == :doorbell
}
