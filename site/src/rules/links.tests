import ./matches { wander }

fn by_friends(choice: Choice) -> Entry {
  Entry { choice, settings: Settings { casting: :both, skill: :wily } }
}

// If this fails, the links that people have sent would give some other match, or none.
test "a code that was sent still gives the same record" {
  (code, record) = each(
    (
      "030207000000002b431f4eca4ad8",
      Record {
        source: :scene(:wrong_number),
        settings: Settings { casting: :both, skill: :wily },
        moves: [Choice.ring(:telephone), :answer(:call(:colonel)), :ring(:kettle)].map(by_friends),
      },
    ),
    (
      "020103ffffffff0be7a61ad667",
      Record {
        source: :made_up(:housekeeper, 0xffff_ffff),
        settings: Settings { casting: :housekeeper, skill: :dozy },
        moves: [
          Entry { choice: :ring(none), settings: Settings { casting: :neither, skill: :flawless } },
          Entry {
            choice: :answer(:shut(:kitchen_hatch)),
            settings: Settings { casting: :housekeeper, skill: :dozy },
          },
        ],
      },
    ),
  )
  expect code_for(record) == code and record_in(code) == record
}

test "the tables that a code counts by keep their order" {
  expect Scene.all[..6]
    == [:wrong_number, :watched_pot, :vicar, :full_house, :once_bitten, :last_biscuit]
  expect Trick.all == [:doorbell, :kettle, :telephone]
  expect Resident.all == [:colonel, :aunt, :tilly, :dog]
  expect Door.all.map(door => Text(door.name)).join(" ")
    == "nursery_door study_door hall_door dining_door cellar_door kitchen_door "
      + "nursery_hatch landing_hatch study_hatch cellar_hatch kitchen_hatch"
}

test "a match's record comes back from its code" (scene: Scene, seed: u32) {
  record = wander(:scene(scene), seed).record
  expect record_in(code_for(record)) == record
}

test "a code that's cut short, runs on or has a character changed can't be read" (
  scene: Scene,
  seed: u32,
) {
  code = code_for(wander(:scene(scene), seed).record)
  expect record_in(code + "00") is none
  for at in 0..code.size {
    expect record_in(code.first_bytes(at)) is none
    for other in "0123456789abcdefg".bytes {
      if other == code[at] { continue }
      var damaged = concat([code])
      damaged[at] = other
      expect record_in(damaged.utf8_lossy()) is none
    }
  }
}

fn sealed(body: [u8]) -> Text { codec.hex(concat([body, crc.crc32(0, body).be_bytes()])) }

test "a code with the right checksum can't be read if it names no scene, settings or move" {
  expect record_in(sealed([1, 7, 11, 0, 0, 0, 0, 239])) is not none

  expect record_in(sealed([1, 8, 11, 0, 0, 0, 0, 239])) is none
  expect record_in(sealed([1, 7, 12, 0, 0, 0, 0, 239])) is none
  expect record_in(sealed([1, 7, 11, 0, 0, 0, 0, 240])) is none
  expect record_in(sealed([2, 7, 11, 0, 0, 0, 0, 239])) is none
  expect record_in(sealed([])) is none
}

test "a code gives the match that was sent, with a prize only for the page's opening ring" (
  scene: Scene,
  seed: u32,
) {
  sent = wander(:scene(scene), seed)
  opened = match_in(code_for(sent.record)) else panic("the code can be read")
  expect opened.production == sent.production and opened.contest == sent.contest
  expect opened.record.settings == sent.record.settings
  expect restore(opened.record) == opened

  // Taking linked moves back restores the prize only once they've all gone but the page's ring.
  is_pages_ring = scene.lead == :housekeeper
    and sent.record.moves.first() is some(ring)
    and ring.choice == best_choice(scene.opening(), :parrot, ring.settings.skill)
  for moves in 0..=sent.record.moves.size {
    is_free = moves == 0 or (moves == 1 and is_pages_ring)
    expect prize_for(opened.rewound(moves))
      == (if is_free { prize_for(sent.rewound(moves)) } else { 0 })
  }
}

test "a link that's sent on is checked afresh, and just one opening ring pays at each skill" {
  source = each(Source.scene(:watched_pot), :scene(:last_biscuit), :made_up(:housekeeper, 7))
  var fresh = Match(source)
  fresh.set_skill(Skill.all[each(0..3)])
  skill = fresh.record.settings.skill
  for ring in [Choice.ring(none), :ring(:doorbell), :ring(:kettle), :ring(:telephone)] {
    var sent = copy fresh
    sent.play(ring)
    opened = match_in(code_for(sent.record)) else panic("the code can be read")
    is_pages = ring == best_choice(fresh.contest.house, :parrot, skill)
    expect prize_for(opened) == (if is_pages { skill.biscuits } else { 0 })
    expect match_in(code_for(opened.record)) == opened
  }
}

test "a code whose moves break the rules gives no match" {
  fresh = Match(:scene(:wrong_number)).record
  (ring, call) = (by_friends(:ring(:telephone)), by_friends(:answer(:call(:colonel))))
  expect match_in(code_for(Record { ..fresh, moves: [ring, call, ring] })) is not none

  expect match_in(code_for(Record { ..fresh, moves: [call] })) is none
  expect match_in(code_for(Record { ..fresh, moves: [ring, call, ring, call] })) is none
}
