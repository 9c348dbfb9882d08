import ./house { Room }

// Everyone is in the parlour, and has a trust of 2 in whatever they believe at all.
pub fn gathered() -> Household {
  person = Walker(:parlour, [2, 2, 2])
  dog = Walker(:parlour, [2, 0, 0])
  Household { walkers: [person, person, person, dog], calls_left: 2, rounds_left: 6 }
}

fn rooms(house: Household) -> List<Room> { Resident.all.map(who => house.room(who)) }

fn play(edit house: Household, trick: Trick?, answer: Answer = :wait) {
  _ = play_round(edit house, Move { trick, answer })
}

test "each resident walks at their own pace, and loses trust only on arriving" {
  var house = gathered()
  play(edit house, :telephone)
  expect rooms(house) == [:study, :landing, :study, :parlour]
  expect Resident.all.map(who => house.trust(who, :telephone)) == [1, 2, 1, 0]
  expect house.trust(:colonel, :kettle) == 2
  expect house.winner() == :parrot
}

test "a door that's shut between the rings keeps the second from the Colonel" {
  var house = gathered()
  report = play_round(edit house, Move { trick: :kettle, answer: :shut(:kitchen_hatch) })
  expect report.reactions == [:hears_nothing, :believes, :believes, :disbelieves]
  expect rooms(house) == [:parlour, :dining_room, :laundry, :parlour]
}

test "a repeated trick stops working, and then people go back to their haunts" {
  var house = gathered()
  play(edit house, :doorbell)
  play(edit house, :doorbell)
  expect rooms(house) == [:hall, :hall, :hall, :hall]
  play(edit house, :doorbell)
  expect rooms(house) == [:parlour, :hall, :nursery, :parlour]
  expect Resident.all.all(who => house.trust(who, :doorbell) == 0)
}

test "an errand outlasts a silence, but a new trick replaces it undiscovered" {
  var house = gathered()
  play(edit house, :telephone, answer: :call(:colonel))
  var diverted = copy house
  play(edit house, none)
  expect (house.room(:aunt), house.trust(:aunt, :telephone)) == (:study, 1)
  play(edit diverted, :kettle)
  expect (diverted.room(:aunt), diverted.trust(:aunt, :telephone)) == (:parlour, 2)
}

test "opening a door ends a walk, and lets the dog through" {
  var house = gathered()
  house.walkers[0].enter(:dining_room)
  house.walkers[3].enter(:dining_room)
  play(edit house, none, answer: :shut(:dining_door))
  expect house.shut is none and house.room(:dog) == :parlour

  play(edit house, :telephone, answer: :shut(:dining_door))
  expect house.room(:colonel) == :dining_room
}

test "a call beats the ring, is counted, and has to be heard" {
  var house = gathered()
  play(edit house, :kettle, answer: :call(:colonel))
  expect house.room(:colonel) == :parlour and house.calls_left == 1
  expect house.allows(:call(:colonel)) and not house.allows(:call(:dog))
  house.walkers[0].enter(:landing)
  expect not house.allows(:call(:colonel))
  play(edit house, none, answer: :call(:tilly))
  expect house.answers().size == 12
}

test "shutting one door opens the other" {
  var house = gathered()
  play(edit house, none, answer: :shut(:cellar_door))
  expect not house.allows(:shut(:cellar_door))
  play(edit house, none, answer: :shut(:study_door))
  expect house.shut == :study_door
}
