// "Prompt me", and the whisper that goes with its move.
import test_tabs { css, wait }
import ./audio/output { Loudspeaker }
import ./game { choose_by_rules, rings_by_key }
import ./rules/choices { Choice, advice, best_choice }
import ./rules/contest { Contest }
import ./rules/scenes { Scene }
import ./steps { Earplugs, choose_scene, control_for, open_page, play }

with test_tabs, Loudspeaker = Earplugs {}

test "following the prompter beats a flawless parrot" {
  tab = open_page()
  tab.type("The page is", "Flawless")
  choose_scene(tab, :watched_pot)
  wait(5s)
  for _ in 0..4 {
    tab.click("Prompt me")
    wait(1s)
    expect tab.is_visible("Psst! This move keeps you on course to win.")
    tab.click(css(".turn .primary"))
    wait(40s)
  }

  expect tab.is_visible("The housekeeper wins") and tab.count(css(".desk .won")) == 3
}

test "the prompter's praise isn't shown over the forecast of another move" {
  tab = open_page()
  choose_scene(tab, :watched_pot)
  wait(5s)
  tab.click("Prompt me")
  wait(1s)
  tab.hover("Do nothing")
  expect tab.is_visible("If you do nothing, the dog is alone with the biscuits.")
  expect not tab.is_visible("Psst! This move keeps you on course to win.")
  tab.hover("Shut the hall door")
  expect tab.is_visible("Psst! This move keeps you on course to win.")
}

test "the prompter says when a scene is lost" {
  tab = open_page()
  for _ in 0..3 { play(tab, "silence", "Keep quiet") }
  tab.click("Prompt me")
  wait(1s)
  expect tab.is_visible("Psst! Only a blunder can save you now.")
}

test "a prompt that comes after the position has changed is dropped" {
  tab = open_page()
  play(tab, "silence", "Keep quiet")
  tab.click("Prompt me")
  tab.click("Take back")
  wait(1s)
  expect tab.count(css(".whisper")) == 0 and tab.is_disabled(css(".turn .primary"))
}

test "a whisper shows just while the forecast is of the move that it's about" {
  set_time_limit(2m)
  scene = each(Scene.wrong_number, :watched_pot)
  tab = open_page()
  choose_scene(tab, scene)
  var mirror = Contest(scene.opening())
  if scene.lead == :housekeeper {
    choose_by_rules(edit mirror, best_choice(mirror.house, mirror.turn, :wily))
  }

  wait(5s)
  tab.click("Prompt me")
  wait(1s)
  (advised, _) = advice(mirror.house, mirror.turn)
  choices = if mirror.turn == :parrot {
    rings_by_key.map(trick => Choice.ring(trick))
  } else {
    mirror.house.answers().map(answer => Choice.answer(answer))
  }

  // The prompter makes the first pick, and the player makes the rest.
  for i, picked in [advised] + choices {
    if i > 0 { tab.click(control_for(picked)) }
    for pointed_at in choices {
      tab.hover(control_for(pointed_at))
      expect tab.is_visible(css(".whisper")) == (pointed_at == advised)
    }

    tab.hover("Start again")
    expect tab.is_visible(css(".whisper")) == (picked == advised)
  }
}
