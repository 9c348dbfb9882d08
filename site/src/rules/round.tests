import random
import ./house { Room }

// Everyone is in the parlour, and has a trust of 2 in whatever they believe at all.
pub fn gathered() -> Household {
  person = Walker(:parlour, [2, 2, 2])
  dog = Walker(:parlour, [2, 0, 0])
  Household { walkers: [person, person, person, dog], calls_left: 2, rounds_left: 6 }
}

fn rooms(house: Household) -> List<Room> { Resident.all.map(who => house.room(who)) }

fn play(edit house: Household, trick: Trick?, answer: Answer = :wait) {
  _ = play_round(edit house, Exchange { trick, answer })
}

test "each resident walks at their own pace, and loses trust only on arriving" {
  var house = gathered()
  play(edit house, :telephone)
  expect rooms(house) == [:study, :landing, :study, :parlour]
  expect Resident.all.map(who => house.trust(who, :telephone)) == [1, 2, 1, 0]
  expect house.trust(:colonel, :kettle) == 2
  expect house.winner() == :parrot
}

test "a door that's shut between the rings keeps the second from the Colonel" {
  var house = gathered()
  report = play_round(edit house, Exchange { trick: :kettle, answer: :shut(:kitchen_hatch) })
  expect report.reactions == [:hears_nothing, :believes, :believes, :disbelieves]
  expect rooms(house) == [:parlour, :dining_room, :laundry, :parlour]
}

test "a repeated trick stops working, and then people go back to their haunts" {
  var house = gathered()
  play(edit house, :doorbell)
  play(edit house, :doorbell)
  expect rooms(house) == [:hall, :hall, :hall, :hall]
  play(edit house, :doorbell)
  expect rooms(house) == [:parlour, :hall, :nursery, :parlour]
  expect Resident.all.all(who => house.trust(who, :doorbell) == 0)
}

test "an errand outlasts a silence, but a new trick replaces it undiscovered" {
  var house = gathered()
  play(edit house, :telephone, answer: :call(:colonel))
  var diverted = copy house
  play(edit house, none)
  expect (house.room(:aunt), house.trust(:aunt, :telephone)) == (:study, 1)
  play(edit diverted, :kettle)
  expect (diverted.room(:aunt), diverted.trust(:aunt, :telephone)) == (:parlour, 2)
}

test "opening a door ends a walk, and lets the dog through" {
  var house = gathered()
  house.walkers[0].enter(:dining_room)
  house.walkers[3].enter(:dining_room)
  play(edit house, none, answer: :shut(:dining_door))
  expect house.shut is none and house.room(:dog) == :parlour

  play(edit house, :telephone, answer: :shut(:dining_door))
  expect house.room(:colonel) == :dining_room
}

test "a call beats the ring, is counted, and has to be heard" {
  var house = gathered()
  play(edit house, :kettle, answer: :call(:colonel))
  expect house.room(:colonel) == :parlour and house.calls_left == 1
  expect house.allows(:call(:colonel)) and not house.allows(:call(:dog))
  house.walkers[0].enter(:landing)
  expect not house.allows(:call(:colonel))
  play(edit house, none, answer: :call(:tilly))
  expect house.answers().size == 12
}

test "shutting one door opens the other" {
  var house = gathered()
  play(edit house, none, answer: :shut(:cellar_door))
  expect not house.allows(:shut(:cellar_door))
  play(edit house, none, answer: :shut(:study_door))
  expect house.shut == :study_door
}

// What follows is a slow model of a round, written from the house rules that the player reads. It
// shares no tables with the real code. Rooms are numbered from 0 to 8, across and then down.
const passages = [
  (0, 1), (1, 2), (3, 4), (4, 5), (6, 7), (7, 8), (0, 3), (1, 4), (2, 5), (3, 6), (5, 8),
]

const sources = [3, 8, 2]
const volumes = [5, 6, 6]
const ears = [4, 1, 2, 1]
const paces = [2, 1, 3, 2]
const haunts: [Int?; 4] = [some(4), none, some(0), some(4)]
const leanings = [[-1, 1, 3, -3], [-3, 3, -1, 1], [3, -3, 1, -1], [1, -1, 3, -3]]

data Pawn { room: Int, trust: List<Int>, following: Int? = none, is_called: Bool = false }
data Model { pawns: List<Pawn>, shut: (Int, Int)? = none }

// Every way that visits no room twice, with this resident's favourites first.
fn all_ways(way: List<Int>, goal: Int, who: Int) -> List<List<Int>> {
  here = way[way.size - 1]
  if here == goal { return [way] }
  leanings[who]
    .map(offset => here + offset)
    .filter(next => passages.has(passage(here, next)) and not way.has(next))
    .flat_map(next => all_ways(way + [next], goal, who))
}

fn passage(a: Int, b: Int) -> (Int, Int) { (min(a, b), max(a, b)) }

fn Model.is_blocked(self, way: [Int]) -> Bool {
  for i in 1..way.size {
    if @shut == passage(way[i - 1], way[i]) { return true }
  }

  false
}

fn Model.ring(edit self, who: Int, trick: Int) {
  is_heard = all_ways([sources[trick]], @pawns[who].room, who).any(
    way => volumes[trick] - (way.size - 1) - (if @is_blocked(way) { 2 } else { 0 }) >= ears[who]
  )
  if is_heard and @pawns[who].trust[trick] > 0 {
    @pawns[who] = Pawn { ..@pawns[who], following: trick, is_called: false }
  }
}

fn Model.step(edit self, who: Int) {
  var pawn = copy @pawns[who]
  wanted = if pawn.is_called {
    some(4)
  } else if pawn.following is some(trick) {
    some(sources[trick])
  } else {
    haunts[who]
  }

  goal = wanted else return
  ways = all_ways([pawn.room], goal, who).filter(way => who < 2 or not @is_blocked(way))
  shortest = ways.sorted_by(way => way.size)[0]
  for i in 1..min(shortest.size, paces[who] + 1) {
    pawn.room = shortest[i]
    if @shut == passage(shortest[i - 1], shortest[i]) {
      @shut = none
      break
    }
  }

  if pawn.room == goal {
    if pawn.following.take() is some(trick) { pawn.trust[trick] -= 1 }
    pawn.is_called = false
  }

  @pawns[who] = pawn
}

fn Model.play(edit self, exchange: Exchange) {
  if exchange.answer is :shut(door) { @shut = passages[Int(door)] }
  for who in 0..4 {
    if exchange.answer is :call(called) and Int(called) == who {
      @pawns[who] = Pawn { ..@pawns[who], following: none, is_called: true }
    } else if exchange.trick is some(trick) {
      @ring(who, Int(trick))
    }
  }

  for who in 0..4 { @step(who) }
}

test "a long random match agrees with the slow model" (seed: u32) {
  var dice = random.new(seed)
  var house = Household { ..gathered(), calls_left: 5, rounds_left: 14 }
  var model = Model {
    pawns: house.walkers.map(walker => Pawn { room: 4, trust: walker.trust.map(n => Int(n)) }),
  }

  while house.rounds_left > 0 {
    answers = house.answers()
    exchange = Exchange {
      trick: Trick.all.get(dice.below(4)),
      answer: answers[dice.below(answers.size)],
    }

    _ = play_round(edit house, exchange)
    model.play(exchange)
    expect house.shut.map(door => passages[Int(door)]) == model.shut
    for i, pawn in model.pawns {
      expect Int(house.walkers[i].room) == pawn.room
      expect house.walkers[i].trust.map(n => Int(n)) == pawn.trust
    }
  }
}
