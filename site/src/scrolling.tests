// What's in sight when the notices open or a farce starts, in a window that the page doesn't fit.
import test_tabs { BrowserTab, becomes_true, css, open_blank_tab, wait }
import ./audio/output { Loudspeaker }
import ./rules/contest { random_match }
import ./rules/links { code_for }
import ./rules/matches { Match }
import ./rules/scenes { Scene }
import ./steps { Earplugs, doorbell_link, wait_for_the_critic }

with test_tabs, Loudspeaker = Earplugs {}

data Screen { width: Int, height: Int, has_touch: Bool = false }

const tablet = Screen { width: 768, height: 1024, has_touch: true }
const small_window = Screen { width: 360, height: 640 }

const house = css(".house")
const picked_move = css(".notice[aria-pressed=true]")

fn Screen.open(self, link: Str) -> BrowserTab {
  tab = open_blank_tab()
  if @has_touch { tab.add_touch_screen() }
  tab.resize(@width, @height)
  tab.set_frame_rate(5)
  tab.visit(link)
  wait_for_the_critic(tab)
  tab
}

fn Screen.press(self, tab: BrowserTab, target: Str) {
  if @has_touch { tab.tap(target) } else { tab.click(target) }
  wait(1s)
}

fn Screen.shows(self, tab: BrowserTab, target: Str) -> Bool {
  box = tab.bounding_box(target)
  0.0 <= box.y and box.y + box.height <= F64(@height)
}

// Scrolls down as far as leaves the target in sight.
fn scroll_down_to(tab: BrowserTab, target: Str) {
  tab.scroll_by(target, 0.0, tab.bounding_box(target).y - 1.0)
  wait(1s)
}

test "the house stays in sight for the notices, and for the farce" {
  set_time_limit(2m)
  screen = each(tablet, small_window)
  tab = screen.open(doorbell_link)
  screen.press(tab, "Read the notices")
  expect tab.has_text(picked_move, "3:45") and tab.has_text(picked_move, "the doorbell")
  expect screen.shows(tab, house) and screen.shows(tab, picked_move)

  screen.press(tab, "Close the notices")
  scroll_down_to(tab, "Watch the farce")
  expect not screen.shows(tab, house)
  screen.press(tab, "Watch the farce")
  expect tab.is_visible("Pause") and screen.shows(tab, house)
}

// Phones, tablets and desktops, upright and on their sides. The shortest can't show the whole
// house.
const screens: List<Screen> = [
  Screen { width: 320, height: 568, has_touch: true },
  Screen { width: 375, height: 500, has_touch: true },
  Screen { width: 640, height: 360, has_touch: true },
  Screen { width: 820, height: 1180, has_touch: true },
  Screen { width: 700, height: 760 },
  Screen { width: 900, height: 700 },
  Screen { width: 1024, height: 500 },
  Screen { width: 1366, height: 650 },
  small_window,
  tablet,
]

// Nobody has a part in it, so no "Try again from here" makes room under the last move.
fn link_to_a_finished_match(scene: Scene, seed: u32) -> Text {
  var finished = Match(:scene(scene))
  finished.recast(:neither)
  for round in random_match(scene, seed).rounds {
    finished.play(:ring(round.exchange.trick))
    finished.play(:answer(round.exchange.answer))
  }

  "/#{code_for(finished.record)}"
}

// Whether they would both fit, with the picked move at the top of its list.
fn Screen.has_room_for_both(self, tab: BrowserTab) -> Bool {
  (above, list) = (tab.bounding_box(house), tab.bounding_box(css(".notices")))
  bottom = max(above.y + above.height, list.y + tab.bounding_box(picked_move).height)
  bottom - above.y + 10.0 <= F64(@height)
}

// Leaves the target at the top of the window or at its bottom, as far as the page scrolls.
fn Screen.scroll_to_edge(self, tab: BrowserTab, target: Str, is_top: Bool) {
  scroll_down_to(tab, target)
  if is_top { return }
  box = tab.bounding_box(target)
  tab.scroll_by(target, 0.0, box.y + box.height + 1.0 - F64(@height))
  wait(1s)
}

fn Screen.expect_to_see_the_farce(self, tab: BrowserTab) {
  box = tab.bounding_box(house)
  expect tab.is_visible("Pause")
  if box.height <= F64(@height) {
    expect @shows(tab, house)
  } else {
    expect box.y <= 10.0 and F64(@height) - 10.0 <= box.y + box.height
  }
}

test "the notices open with the picked move in sight, and the house too wherever both fit" {
  set_time_limit(3m)
  screen = screens[each(0..10)]
  tab = screen.open("/")

  // These open at the first move, one in the middle, and the last of a short match and a long one.
  for seed in [3, 7, 1, 6] {
    tab.visit(link_to_a_finished_match(:last_biscuit, u32(seed)))
    wait_for_the_critic(tab)
    for is_top in [true, false] {
      screen.scroll_to_edge(tab, "Read the notices", is_top)
      screen.press(tab, "Read the notices")
      (move, list) = (tab.bounding_box(picked_move), tab.bounding_box(css(".notices")))
      expect list.y <= move.y and move.y + move.height <= list.y + list.height
      expect screen.shows(tab, picked_move) and tab.is_focused(picked_move)
      if screen.has_room_for_both(tab) { expect screen.shows(tab, house) }
      screen.press(tab, "Close the notices")
    }
  }
}

test "the house is in sight whenever a farce starts, or starts again" {
  set_time_limit(3m)
  screen = screens[each(0..10)]
  tab = screen.open(doorbell_link)
  for is_top in [true, false] {
    screen.scroll_to_edge(tab, "Watch the farce", is_top)
    screen.press(tab, "Watch the farce")
    screen.expect_to_see_the_farce(tab)

    tab.type("Place in the farce", "{tab.count(css(".script li")) - 1}")
    expect becomes_true(20s, () => tab.is_visible("Play"))
    screen.scroll_to_edge(tab, "Play", is_top)
    screen.press(tab, "Play")
    screen.expect_to_see_the_farce(tab)
    screen.press(tab, "Leave the theatre")
  }
}
