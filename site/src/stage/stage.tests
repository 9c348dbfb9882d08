// These measure the picture as Chromium draws it.
import test_tabs { BoundingBox, BrowserTab, becomes_true, css, wait }
import ../audio/output { Loudspeaker }
import ../rules/house { Room }
import ../steps { Earplugs, choose_scene, open_page, play }
import ../words/names { name }

with test_tabs, Loudspeaker = Earplugs {}

test "the Colonel's words go with him to the study" {
  set_time_limit(2m)
  tab = open_page()
  tab.type("You play", "Both, with a friend")
  for label in ["telephone", "Do the telephone", "Skip", "Do nothing", "Get on with the washing"] {
    tab.click(label)
  }

  expect becomes_true(20s, () => tab.is_visible("Colonel Bourbon marches to the study."))
  start = tab.bounding_box(css(".bubble"))
  wait(1800ms)
  expect tab.count(css(".colonel .walking")) == 1
  later = tab.bounding_box(css(".bubble"))
  expect later.x > start.x and later.y < start.y
}

// An element's box, in the units that the picture is drawn in.
fn in_picture(box: BoundingBox, picture: BoundingBox) -> BoundingBox {
  scale = layout.width / picture.width
  BoundingBox {
    x: (box.x - picture.x) * scale,
    y: (box.y - picture.y) * scale,
    width: box.width * scale,
    height: box.height * scale,
  }
}

fn feet_of(tab: BrowserTab, who: Resident) -> (F64, F64)? {
  transform = try tab.attribute(css(".actor.{who.name}"), "transform")
  (x, y) = transform.replace("translate(", "").replace(")", "").cut(' ')
  (try x.to_float(), try (try y).to_float())
}

test "all through a farce, a bubble is inside the picture and just over the resident who speaks" {
  set_time_limit(3m)
  tab = open_page()
  tab.resize(each(320, 1280), 900)

  // This takes everyone for a walk, between them to all four corners of the house.
  tab.type("You play", "Both, with a friend")
  for trick in ["kettle", "doorbell", "telephone"] {
    play(tab, trick, "Do the {trick}")
    play(tab, "Do nothing", "Get on with the washing")
  }

  tab.click("Watch the farce")
  var walkers = Set<Resident>()
  while tab.is_visible("Pause") {
    bubble = in_picture(tab.bounding_box(css(".bubble")), tab.bounding_box(css(".house")))
    expect 0.0 <= bubble.x and bubble.x + bubble.width <= layout.width
    expect 0.0 <= bubble.y and bubble.y + bubble.height <= layout.height

    speaker = tab.texts(css(".script [aria-current=true] b"))[0]
    if Resident.all.first_where(who => speaker.starts_with(name(who))) is some(who) {
      (x, y) = feet_of(tab, who) else panic("an actor is placed by a translation")
      expect bubble.x < x < bubble.x + bubble.width
      expect 60.0 < y - (bubble.y + bubble.height) < 140.0
      if tab.count(css(".walking")) == 1 { walkers.add(who) }
    }

    wait(600ms)
  }

  expect walkers.size == Resident.all.size
}

// Whether the staircase up to this hatch passes through the box. Its steps and its back stand out
// a little to each side of the line that a walker takes.
fn stairs_cross(door: Door, box: BoundingBox) -> Bool {
  (foot, top) = (layout.stair_foot(door), layout.threshold(door))
  List.filled_by(21, i => F64(i) / 20.0).any(share => {
    (x, y) = (foot.x + (top.x - foot.x) * share, foot.y + (top.y - foot.y) * share)
    box.overlaps(BoundingBox { x: x - 17.0, y: y - 5.0, width: 34.0, height: 10.0 })
  })
}

test "the cellar's name is clear of its stairs, and the dining room's of its hatch's outline" {
  tab = open_page()
  tab.type("You play", "Both, with a friend")
  play(tab, "silence", "Keep quiet")
  cellar = tab.bounding_box(css(".room-name", text: "cellar"))
  expect not stairs_cross(:cellar_hatch, in_picture(cellar, tab.bounding_box(css(".house"))))
  dining_room = tab.bounding_box(css(".room-name", text: "dining room"))
  expect not dining_room.overlaps(tab.bounding_box(css(".door-target.study_hatch")))
}

test "every room's name is in its room, and clear of the stairs, the doors and the loudness figures" {
  set_time_limit(2m)
  tab = open_page()

  // The names are larger up to 520 pixels.
  tab.resize(each(320, 520, 521, 1280), 900)
  tab.type("You play", "Both, with a friend")
  play(tab, "kettle", "Do the kettle")
  picture = tab.bounding_box(css(".house"))
  obstacles = tab.bounding_boxes(css(".door, .door-target, .loudness"))
  expect obstacles.size == 2 * Door.all.size + Room.all.size
  for room in Room.all {
    drawn = tab.bounding_box(css(".room-name", text: room.title))
    expect not obstacles.any(obstacle => obstacle.overlaps(drawn))

    (box, corner) = (in_picture(drawn, picture), layout.corner(room))
    expect not Door.all.any(door => door.is_hatch() and stairs_cross(door, box))
    expect corner.x < box.x and box.x + box.width < corner.x + layout.room_width
    expect corner.y < box.y + box.height / 2.0 < corner.y + layout.room_height
  }
}

test "the critic and his bubble are inside the picture, and clear of the curtain" {
  set_time_limit(2m)
  tab = open_page()
  tab.resize(each(320, 1280), 900)
  tab.type("The page is", "Dozy")
  choose_scene(tab, :vicar)
  for _ in 0..5 { play(tab, "kettle", "Do the kettle") }
  tab.click("Watch the farce")
  tab.click("Pause")
  speakers = tab.texts(css(".script b"))
  heckles = List.filled_by(speakers.size, i => i).filter(i => speakers[i].starts_with("The Critic"))
  expect heckles.size == 3
  for place in heckles {
    tab.type("Place in the farce", "{place}")
    picture = tab.bounding_box(css(".house"))
    (bubble, seat) = (tab.bounding_box(css(".bubble")), tab.bounding_box(css(".critic")))
    for box in [bubble, seat] {
      expect picture.x < box.x and picture.y < box.y
      expect not tab.bounding_boxes(css(".drape")).any(drape => drape.overlaps(box))
    }

    expect bubble.x < seat.x + seat.width / 2.0 < bubble.x + bubble.width
    expect 0.0 < bubble.y - (seat.y + seat.height) < 20.0
  }
}
