fn next_room(who: Resident, room: Room, goal: Room, shut: Door?) -> Room? {
  who.next_exit(room, goal, shut)?.to
}

test next_room {
  // The study is as near by the landing as by the dining room, so each goes their own way.
  :colonel, :parlour, :study, none            => some(:dining_room)
  :aunt, :parlour, :study, none               => some(:landing)
  :tilly, :study, :parlour, none              => some(:dining_room)
  :dog, :nursery, :parlour, none              => some(:landing)
  // A shut door turns aside only those who can't open it.
  :colonel, :hall, :parlour, some(:hall_door) => some(:parlour)
  :aunt, :hall, :parlour, some(:hall_door)    => some(:parlour)
  :tilly, :hall, :parlour, some(:hall_door)   => some(:nursery)
  :dog, :hall, :parlour, some(:hall_door)     => some(:nursery)
}

test "no door leaves anyone without a way to anywhere" {
  for who in Resident.all {
    for room in Room.all {
      for goal in Room.all {
        expect (who.next_exit(room, goal, none) is none) == (room == goal)
        for door in Door.all {
          expect (who.next_exit(room, goal, door) is none) == (room == goal)
        }
      }
    }
  }
}

test "a trick fades by 1 at an open door and by 3 at a shut one" {
  expect Room.all.map(room => Trick.doorbell.loudness(room, none)) == [4, 3, 2, 5, 4, 3, 4, 3, 2]
  expect Room.all.map(room => Trick.kettle.loudness(room, :kitchen_hatch))
    == [2, 1, 2, 3, 2, 3, 4, 5, 6]
  expect Room.all.map(room => call_loudness(room, none)) == [4, 3, 4, 5, 4, 5, 6, 7, 6]
}
