// What's in sight when the notices open or a farce starts, in a window that the page doesn't fit.
import test_tabs { BrowserTab, css, open_blank_tab, wait }
import ./audio/output { Loudspeaker }
import ./steps { Earplugs, doorbell_link, wait_for_the_critic }

with test_tabs, Loudspeaker = Earplugs {}

data Screen { width: Int, height: Int, has_touch: Bool = false }

const tablet = Screen { width: 768, height: 1024, has_touch: true }
const small_window = Screen { width: 360, height: 640 }

const house = css(".house")
const picked_move = css(".notice[aria-pressed=true]")

fn Screen.open(self, link: Str) -> BrowserTab {
  tab = open_blank_tab()
  if @has_touch { tab.add_touch_screen() }
  tab.resize(@width, @height)
  tab.set_frame_rate(5)
  tab.visit(link)
  wait_for_the_critic(tab)
  tab
}

fn Screen.press(self, tab: BrowserTab, target: Str) {
  if @has_touch { tab.tap(target) } else { tab.click(target) }
  wait(1s)
}

fn Screen.shows(self, tab: BrowserTab, target: Str) -> Bool {
  box = tab.bounding_box(target)
  0.0 <= box.y and box.y + box.height <= F64(@height)
}

// Scrolls down as far as leaves the target in sight.
fn scroll_down_to(tab: BrowserTab, target: Str) {
  tab.scroll_by(target, 0.0, tab.bounding_box(target).y - 1.0)
  wait(1s)
}

test "the house stays in sight for the notices, and for the farce" {
  set_time_limit(2m)
  screen = each(tablet, small_window)
  tab = screen.open(doorbell_link)
  screen.press(tab, "Read the notices")
  expect tab.has_text(picked_move, "3:45") and tab.has_text(picked_move, "the doorbell")
  expect screen.shows(tab, house) and screen.shows(tab, picked_move)

  screen.press(tab, "Close the notices")
  scroll_down_to(tab, "Watch the farce")
  expect not screen.shows(tab, house)
  screen.press(tab, "Watch the farce")
  expect tab.is_visible("Pause") and screen.shows(tab, house)
}
