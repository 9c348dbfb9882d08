// What the browser keeps of a match, and what a reload gives.
import random
import test_tabs { BrowserTab, css, wait }
import ./audio/output { Loudspeaker }
import ./rules/cast { Trick }
import ./rules/house { Door }
import ./rules/household { Side }
import ./rules/opponent { Skill }
import ./rules/scenes { Scene }
import ./steps {
  Earplugs, ask_for_a_scene, biscuits_won, by_link, choose_scene, follow_the_prompter,
  let_the_page_play, open_in, open_page, open_programme, outlooks, play, play_once_bitten, prize,
  tally, title, wait_for_the_critic, way_back, win_first_scene,
}

with test_tabs, Loudspeaker = Earplugs {}

test "after a reload the house is where it was left, and a move can be taken back" {
  tab = open_page()
  play(tab, "telephone", "Do the telephone")
  tab.reload()
  expect tally(tab) == ["3:45", "3 rounds until tea", "Mrs Latch has 0 calls"]
  expect tab.is_visible("Parrot, pick a noise")
  tab.click("Take back")
  expect tally(tab) == ["3:40", "4 rounds until tea", "Mrs Latch has 1 call"]
}

// All that the page shows of a match, and of the biscuits that have been won.
fn snapshot(tab: BrowserTab) -> (Text, Door?, Text) {
  wait_for_the_critic(tab)
  page = tab.screen()
  shut = Door.all.first_where(door => tab.count(css(".shut[data-door={door.name}]")) == 1)
  open_programme(tab)
  programme = tab.screen()
  tab.click("Close")
  (page, shut, programme)
}

// Does one of the things that change a match. The same seed gives the same step.
fn take_some_step(tab: BrowserTab, seed: u32) {
  var dice = random.new(seed)
  match dice.below(15) {
    0 => choose_scene(tab, Scene.all[dice.below(2)])
    1 => tab.click("Start again")
    2 => tab.type(
      "You play",
      ["The parrot", "The housekeeper", "Both, with a friend"][dice.below(3)],
    )
    3 | 4 => tab.type("The page is", Skill.all[dice.below(3)].title)
    5 | 6 => if tab.is_enabled("Take back") { tab.click("Take back") }
    7 => if way_back(tab) is some(label) {
      open_programme(tab)
      tab.click(label)
    }
    else => if tab.is_enabled("Prompt me") { follow_the_prompter(tab) }
  }
}

test "a page that's reloaded at any moment goes on just as one that never is" {
  set_time_limit(3m)
  var dice = random.new(u32(each(0..3)))
  (reloaded, steady) = (open_page(), open_in("another", "/"))
  for _ in 0..40 {
    seed = u32(dice.below(1_000_000))
    take_some_step(steady, seed)
    let_the_page_play(steady)
    take_some_step(reloaded, seed)
    if dice.below(3) == 0 { reloaded.reload() }
    let_the_page_play(reloaded)
    if dice.below(3) == 0 { reloaded.reload() }
    expect snapshot(reloaded) == snapshot(steady)
  }
}

test "a reload acts nothing again, and the page moves if it's its turn" {
  tab = open_page()
  tab.click("telephone")
  tab.click("Do the telephone")
  sounds = Loudspeaker.play.calls.size
  tab.reload()
  expect tab.is_visible("The page is thinking…") and Loudspeaker.play.calls.size == sounds
  wait(500ms)
  expect tab.texts(css(".caption")) == ["Mrs Latch calls Colonel Bourbon back."]
  tab.reload()
  expect tab.is_visible("Parrot, pick a noise") and tally(tab)[0] == "3:45"
}

test "a made-up scene outlasts a reload" {
  set_time_limit(2m)
  tab = open_page()
  ask_for_a_scene(tab, each(Side.parrot, :housekeeper))
  wait(5s)
  tab.press("4")
  tab.press("g")
  wait(40s)
  left = snapshot(tab)
  tab.reload()
  expect snapshot(tab) == left and tally(tab)[0] == "3:40" and title(tab) != "A Wrong Number"
}

// If this fails, the matches that people have kept would come back in some other house.
test "a seed that was kept still makes up the same scene" {
  set_time_limit(2m)
  tab = open_page()
  settings = `"settings":{"casting":"parrot","skill":"wily"}`
  tab.store(:local, "match", `{"source":{"made_up":["parrot",7]},"moves":[],` + settings + "\}")
  tab.reload()
  expect title(tab) == "A Fine Kettle"
  expect tally(tab) == ["3:35", "5 rounds until tea", "Mrs Latch has 1 call"]
  expect outlooks(tab)
    == ["dining room", "parlour", "cellar", "cellar"].map(room => "Is in the {room}.")
  expect Trick.all.map(trick => tab.count(css(".{trick.name} .full"))) == [8, 4, 5]
}

test "a match that was kept with no word of links opens as the player's own" {
  tab = open_page()
  settings = `"settings":{"casting":"parrot","skill":"wily"}`
  moves = [`{"ring":null}`, `{"answer":"wait"}`].map(choice => "\{\"choice\":{choice},{settings}\}")
  for (key, scene) in [("match", "once_bitten"), ("set-aside", "vicar")] {
    source = "\"source\":\{\"scene\":\"{scene}\"\}"
    tab.store(:local, key, "\{{source},{settings},\"moves\":[{moves.join(",")}]\}")
  }

  tab.reload()
  expect title(tab) == "Once Bitten" and tally(tab)[0] == "3:35"
  expect tab.is_visible("Two biscuits to be won.")
    and way_back(tab) == "Back to Waiting for the Vicar"
  tab.click("Start again")
  expect way_back(tab) == "Back to Once Bitten"
}

// If this fails, the matches that people have kept would forget what came by link.
test "a match that was kept as an unplayed link still opens as one" {
  tab = play_once_bitten()
  choose_scene(tab, :vicar)
  settings = `"settings":{"casting":"parrot","skill":"wily"}`
  moves = [`{"ring":"telephone"}`, `{"answer":{"call":"colonel"}}`].map(
    choice => "\{\"choice\":{choice},{settings},\"is_linked\":true\}"
  )
  source = `"source":{"scene":"wrong_number"}`
  record = "\{{source},{settings},\"moves\":[{moves.join(",")}],\"is_unplayed_link\":true\}"
  tab.store(:local, "match", record)

  tab.reload()
  expect title(tab) == "A Wrong Number" and tally(tab)[0] == "3:45" and prize(tab) == by_link
  tab.click("Start again")
  expect tally(tab)[0] == "3:40" and prize(tab) == "Two biscuits to be won."
  expect way_back(tab) == "Back to Once Bitten"
}

test "two tabs leave each other's match alone, and a reload gives the one that was changed last" {
  set_time_limit(2m)
  (first, second) = (open_page(), open_page())
  choose_scene(second, :vicar)
  for tab in [first, second] {
    tab.click("telephone")
    tab.click("Do the telephone")
  }

  wait(40s)
  expect title(first) == "A Wrong Number" and tally(first)[0] == "3:45"
  expect title(second) == "Waiting for the Vicar" and tally(second)[0] == "3:40"

  (changed, other) = if each(true, false) { (first, second) } else { (second, first) }
  untouched = snapshot(other)
  changed.type("The page is", "Dozy")
  expect snapshot(other) == untouched
  other.reload()
  expect snapshot(other) == snapshot(changed)
}

test "a kept match that's damaged or breaks the rules is dropped, and the rest is kept" {
  set_time_limit(2m)
  tab = open_page()
  tab.click("Sound")
  win_first_scene(tab)
  text = tab.stored(:local, "match") else panic("the match has been kept")
  damaged = each(
    text.replace(`{"shut":"dining_door"}`, `{"call":"colonel"}`),
    text.replace(`{"ring":"telephone"}`, `{"answer":"wait"}`),
    text.replace("wrong_number", "wrong_scene"),
    text.replace(`{"scene":"wrong_number"}`, `{"made_up":["parrot",-1]}`),
    text.first_bytes(text.size - 2),
    "null",
  )
  tab.store(:local, "match", damaged)
  tab.reload()
  expect title(tab) == "A Wrong Number" and tally(tab)[0] == "3:40" and tab.is_disabled("Take back")
  expect tab.attribute("Sound", "aria-pressed") == "false"
  expect biscuits_won(tab) == [(:wrong_number, 2)]

  play(tab, "telephone", "Do the telephone")
  tab.reload()
  expect tally(tab)[0] == "3:45"
}

test "a match goes on when the browser can't keep it" {
  tab = open_page()
  tab.set_storage_full(true)
  win_first_scene(tab)
  expect tab.is_visible("The parrot wins")
}
