// Steps and questions that the page tests share.
import test_tabs { BrowserTab, becomes_true, css, open_tab, wait }
import ./audio/output { Loudspeaker }
import ./audio/synth { Note }
import ./rules/choices { Choice }
import ./rules/household { Side }
import ./rules/scenes { Scene }

// Two friends, in A Wrong Number: the telephone, a call to the Colonel, and the kettle.
pub const kettle_link = "/#030207000000002b431f4eca4ad8"

// Two friends, to the end of A Wrong Number: four doorbells, and Mrs Latch waits each time.
pub const doorbell_link = "/#080207000000001337133713371337372e5bdb"

// Real audio needs Chromium, which is slow to drive.
pub data Earplugs {}

pub Earplugs is Loudspeaker {
  fn wake(self) {}
  fn play(self, _notes: [Note]) {}
  fn hush(self) {}
}

// Picks a move, confirms it, and waits for all that follows.
pub fn play(tab: BrowserTab, option: Str, confirmation: Str) {
  tab.click(option)
  tab.click(confirmation)
  wait(40s)
}

pub fn follow_the_prompter(tab: BrowserTab) {
  tab.click("Prompt me")
  wait(500ms)
  tab.click(css(".turn .primary"))
}

pub fn control_for(choice: Choice) -> Text {
  match choice {
    :ring(some(trick)) => Text(trick.name)
    :ring(none) => "silence"
    :answer(:wait) => "Do nothing"
    :answer(:shut(door)) => css(".door-target.{door.name}")
    :answer(:call(who)) => "Call {["Colonel", "Maud", "Tilly"][Int(who)]}"
  }
}

// Tabs share what's kept only if they're in the same browser.
pub fn open_in(browser: Str, address: Str) -> BrowserTab {
  tab = open_tab(address, browser: browser)
  tab.set_frame_rate(5)
  tab
}

pub fn open_page() -> BrowserTab { open_in("tab", "/") }

// A drop-down list keeps the keys to itself while it has the focus.
pub fn leave_the_lists(tab: BrowserTab) { tab.focus("Start again") }

// Makes the move that each key picks, and skips the acting.
pub fn play_both_parts(tab: BrowserTab, keys: [Str]) {
  tab.type("You play", "Both, with a friend")
  leave_the_lists(tab)
  for key in keys {
    for press in [key, "g", "g"] { tab.press(press) }
  }
}

// A finished match is reviewed afresh whenever it's put on, and its farce waits for that.
pub fn wait_for_the_critic(tab: BrowserTab) {
  expect becomes_true(1s, () => not tab.is_visible("The critic is writing…"))
}

// Skips the acting until the page has no move to make. It has half a second for each.
pub fn let_the_page_play(tab: BrowserTab) {
  loop {
    if tab.is_visible("Skip") { tab.click("Skip") }
    wait(500ms)
    if not tab.is_visible("Skip") { break }
  }

  expect not tab.is_visible("The page is thinking…")
  wait_for_the_critic(tab)
}

pub fn outlooks(tab: BrowserTab) -> List<Text> { tab.texts(css(".outlook")) }
pub fn tally(tab: BrowserTab) -> List<Text> { tab.texts(css(".tally > *")) }

// What the page says is to be won. It says nothing once the match is over.
pub fn prize(tab: BrowserTab) -> Text? {
  lines = tab.texts(css(".prize"))
  expect lines.size <= 1
  lines.first()
}

pub const by_link = "No biscuits to be won. A move came by link."

pub fn all_that_is_kept(tab: BrowserTab) -> List<(Text, Text?)> {
  tab.stored_keys(:local).map(key => (key, tab.stored(:local, key)))
}

pub fn win_first_scene(tab: BrowserTab) {
  play(tab, "telephone", "Do the telephone")
  play(tab, "telephone", "Do the telephone")
}

pub fn play_once_bitten() -> BrowserTab {
  tab = open_page()
  choose_scene(tab, :once_bitten)
  for _ in 0..2 { play(tab, "silence", "Keep quiet") }
  tab
}

pub const programme_button = css(".marquee .scene")

pub fn open_programme(tab: BrowserTab) { tab.click(programme_button) }

// The playwright is still scribbling when this returns.
pub fn ask_for_a_scene(tab: BrowserTab, lead: Side) {
  open_programme(tab)
  tab.click("Make up a scene for the {lead.name}")
}

pub fn choose_scene(tab: BrowserTab, scene: Scene) {
  open_programme(tab)
  tab.click(css(".bill.{scene.name}"))
}

pub fn title(tab: BrowserTab) -> Text { tab.texts(css(".marquee .scene i"))[0] }

// The programme's button for the match that's set aside, if there is one.
pub fn way_back(tab: BrowserTab) -> Text? {
  open_programme(tab)
  found = tab.texts(css("dialog button")).first_where(label => label.starts_with("Back to"))
  tab.click("Close")
  found
}

// Each scene that has biscuits in the programme, and how many.
pub fn biscuits_won(tab: BrowserTab) -> List<(Scene, Int)> {
  open_programme(tab)
  counts = Scene.all.map(scene => (scene, tab.count(css(".bill.{scene.name} .won"))))
  tab.click("Close")
  counts.filter(it => it.1 > 0)
}

pub fn go_back_to(tab: BrowserTab, scene_title: Str) {
  open_programme(tab)
  tab.click("Back to {scene_title}")
  wait_for_the_critic(tab)
}

pub fn farce(tab: BrowserTab) -> List<Text> {
  tab.click("Watch the farce")
  lines = tab.texts(css(".script li"))
  tab.click("Leave the theatre")
  lines
}
