// How long each beat lasts, and where everyone is partway through it. `progress` runs from 0 to 1.
import ../rules/cast { Resident, housekeeper_room }
import ../rules/house { Door }
import ../words/script { Beat, Speaker }
import ./layout { Point, critics_box, on_floor, spot, threshold, way_through }

// A walker stands still for this share of the beat, to say their line.
pub const speaking_share = 0.3

pub data Pose { at: Point, faces_left: Bool = false, is_walking: Bool = false }

pub fn seconds_for(beat: Beat) -> F64 {
  reading = 1.1 + 0.035 * F64(beat.words.size)
  match beat.act {
    :overture | :finale(_) => 4.5
    :walk(_, steps) => max(reading + 0.3, 1.1 * F64(steps.size))
    :discovery(_) => reading + 0.5
    else => reading
  }
}

pub fn pose(actor: Speaker, beat: Beat, progress: F64) -> Pose {
  match (actor, beat.act) {
    (:parrot, _) => Pose { at: Point { x: 500.0, y: 156.0 } }
    (:critic, _) => Pose { at: critics_box }
    (:housekeeper, :answer(:shut(door))) => Pose { at: beside(door) }
    (:housekeeper, _) => at_the_tub()
    (:resident(who), :walk(walker, steps)) if who == walker and progress > speaking_share => {
      walked = (progress - speaking_share) / (1.0 - speaking_share)
      along(way_through(who, beat.house.room(who), steps), walked)
    }
    (:resident(who), _) => Pose { at: spot(who, beat.house.room(who)) }
  }
}

pub fn at_the_tub() -> Pose {
  Pose { at: on_floor(housekeeper_room, 264.0), faces_left: true }
}

// How far into the beat a walker flings the shut door open, if they do.
pub fn door_opens_at(beat: Beat) -> F64? {
  :walk(who, steps) = beat.act else return none
  points = way_through(who, beat.house.room(who), steps)
  sill = try points.find(threshold(try beat.house.shut))
  arms_length = 40.0
  walked = max(length(points[..sill + 1]) - arms_length, 0.0) / length(points)
  speaking_share + walked * (1.0 - speaking_share)
}

fn beside(door: Door) -> Point {
  Point { ..threshold(door), x: threshold(door).x - (if door.is_hatch() { 0.0 } else { 34.0 }) }
}

fn along(points: [Point], progress: F64) -> Pose {
  var left = progress * length(points)
  for i in 1..points.size {
    (from, to) = (points[i - 1], points[i])
    leg = distance(from, to)
    if left < leg {
      share = left / leg
      at = Point { x: from.x + (to.x - from.x) * share, y: from.y + (to.y - from.y) * share }
      return Pose { at, faces_left: to.x < from.x, is_walking: true }
    }

    left -= leg
  }

  Pose { at: points[points.size - 1] }
}

fn length(points: [Point]) -> F64 {
  var total = 0.0
  for i in 1..points.size { total += distance(points[i - 1], points[i]) }
  total
}

fn distance(a: Point, b: Point) -> F64 { (a.x - b.x).hypot(a.y - b.y) }
