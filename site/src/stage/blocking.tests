import ../rules/contest { sample_matches }
import ../rules/house { Room }
import ../words/script { script_of }
import ./layout { corner, room_height, room_width }

// A staircase belongs to the room at its foot.
fn room_at(point: Point) -> Room? {
  Room.all.first_where(room => {
    point.x < corner(room).x + room_width and point.y <= corner(room).y + room_height
  })
}

test "a walker is drawn passing through the rooms of their route, by its doors" {
  for beat in sample_matches().flat_map(script_of) {
    :walk(who, steps) = beat.act else continue
    frames = List.filled_by(201, i => pose(:resident(who), beat, F64(i) / 200.0).at)
    expect frames[0] == spot(who, beat.house.room(who))
    expect frames[200] == spot(who, steps[steps.size - 1].to)

    var entrances = List<Point>()
    for i in 1..frames.size {
      expect distance(frames[i - 1], frames[i]) < 12.0
      if room_at(frames[i]) != room_at(frames[i - 1]) { entrances.push(frames[i]) }
    }

    expect entrances.map(room_at) == steps.map(step => some(step.to))
    for i, step in steps { expect distance(entrances[i], threshold(step.door)) < 12.0 }
  }
}
