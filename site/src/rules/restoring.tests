import ./choices { Choice }
import ./matches { wander }
import ./record { Entry, Settings }
import ./scenes { Scene }

test "a match comes back from its record" (scene: Scene, seed: u32) {
  left = wander(:scene(scene), seed)
  expect restore(left.record) == left
}

fn first_scene_with(choices: [Choice]) -> Match? {
  settings = Settings { casting: :both, skill: :wily }
  moves = choices.map(choice => Entry { choice, settings })
  restore(Record { source: :scene(:wrong_number), settings, moves })
}

test "a record that breaks the rules gives no match" {
  (ring, call, wait) =
    (Choice.ring(:telephone), Choice.answer(:call(:colonel)), Choice.answer(:wait))
  expect first_scene_with([ring, call, ring, wait])?.contest.turn == :over(:parrot)

  expect first_scene_with([wait]) is none
  expect first_scene_with([ring, ring]) is none
  expect first_scene_with([ring, :answer(:call(:dog))]) is none
  expect first_scene_with([ring, call, ring, call]) is none
  expect first_scene_with([ring, call, ring, wait, ring]) is none
}
