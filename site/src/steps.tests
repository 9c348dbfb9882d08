// Steps and questions that the page tests share.
import test_tabs { BrowserTab, becomes_true, css, open_tab, wait }
import ./audio/output { Loudspeaker }
import ./audio/synth { Note }
import ./rules/choices { Choice }
import ./rules/scenes { Scene }

// Two friends, to the end of A Wrong Number: four doorbells, and Mrs Latch waits each time.
pub const doorbell_link = "/#080207000000001337133713371337372e5bdb"

// Real audio needs Chromium, which is slow to drive.
pub data Earplugs {}

pub Earplugs is Loudspeaker {
  fn wake(self) {}
  fn play(self, _notes: [Note]) {}
  fn hush(self) {}
}

// Picks a move, confirms it, and waits for all that follows.
pub fn play(tab: BrowserTab, option: Str, confirmation: Str) {
  tab.click(option)
  tab.click(confirmation)
  wait(40s)
}

pub fn control_for(choice: Choice) -> Text {
  match choice {
    :ring(some(trick)) => Text(trick.name)
    :ring(none) => "silence"
    :answer(:wait) => "Do nothing"
    :answer(:shut(door)) => css(".door-target.{door.name}")
    :answer(:call(who)) => "Call {["Colonel", "Maud", "Tilly"][Int(who)]}"
  }
}

pub fn open_page() -> BrowserTab {
  tab = open_tab("/")
  tab.set_frame_rate(5)
  tab
}

// A finished match is reviewed afresh whenever it's put on, and its farce waits for that.
pub fn wait_for_the_critic(tab: BrowserTab) {
  expect becomes_true(1s, () => not tab.is_visible("The critic is writing…"))
}

pub fn outlooks(tab: BrowserTab) -> List<Text> { tab.texts(css(".outlook")) }
pub fn tally(tab: BrowserTab) -> List<Text> { tab.texts(css(".tally > *")) }

pub fn win_first_scene(tab: BrowserTab) {
  play(tab, "telephone", "Do the telephone")
  play(tab, "telephone", "Do the telephone")
}

pub fn choose_scene(tab: BrowserTab, scene: Scene) {
  tab.click(css(".marquee .scene"))
  tab.click(css(".bill.{scene.name}"))
}

pub fn title(tab: BrowserTab) -> Text { tab.texts(css(".marquee .scene i"))[0] }

pub fn offer(tab: BrowserTab) -> Text? {
  tab.click(css(".marquee .scene"))
  found = tab.texts(css("dialog button")).first_where(label => label.starts_with("Back to"))
  tab.click("Close")
  found
}

pub fn go_back_to(tab: BrowserTab, scene_title: Str) {
  tab.click(css(".marquee .scene"))
  tab.click("Back to {scene_title}")
  wait_for_the_critic(tab)
}

pub fn farce(tab: BrowserTab) -> List<Text> {
  tab.click("Watch the farce")
  lines = tab.texts(css(".script li"))
  tab.click("Leave the theatre")
  lines
}
