// Opening a link, and copying one.
import test_tabs { BrowserTab, css, open_tab, wait }
import ./audio/output { Loudspeaker }
import ./steps {
  Earplugs, all_that_is_kept, ask_for_a_scene, farce, kettle_link, open_in, open_page,
  open_programme, outlooks, play, tally, title, wait_for_the_critic, way_back, win_first_scene,
}

with test_tabs, Loudspeaker = Earplugs {}

const unreadable = "That link can't be read"
const copy_button = "Copy a link to this match"

fn settings(tab: BrowserTab) -> List<Text> { [tab.value("You play"), tab.value("The page is")] }

pub fn expect_the_kettle(tab: BrowserTab) {
  expect title(tab) == "A Wrong Number" and settings(tab) == ["both", "wily"]
  expect tally(tab) == ["3:45", "3 rounds until tea", "Mrs Latch has 0 calls"]
  expect tab.is_visible("Mrs Latch, the kettle will ring again")
  expect tab.is_disabled(css(".turn .primary")) and not tab.is_visible(unreadable)
}

// The link as a tab opens it, which is without the site's name.
pub fn copy_link(tab: BrowserTab) -> Text {
  open_programme(tab)
  expect not tab.is_visible("Copied")
  tab.click(copy_button)
  expect tab.is_visible("Copied") and tab.count(css("textarea")) == 0
  tab.click("Close")
  link = tab.copied() else panic("a link has been copied")
  expect link.starts_with("http")
  "/" + link.split('/').list()[3..].join("/")
}

test "a link puts its match on without acting it, and leaves the rest of the address" {
  page = each("/", "/?from=a%20friend")
  tab = open_in("friend", kettle_link.replace("/", page))
  expect_the_kettle(tab)
  expect tab.address() == page and Loudspeaker.play.calls.is_empty()
  tab.reload()
  expect_the_kettle(tab)
}

type Business =
  | picking
  | prompting
  | acting
  | thinking
  | making_up
  | notices
  | farce
  | rules
  | programme

test "a link stops whatever an open tab was doing" {
  set_time_limit(2m)
  business = Business.all[each(0..9)]
  tab = open_page()
  if business is :notices | :farce { win_first_scene(tab) } else { tab.click("telephone") }
  match business {
    :picking => {}
    :prompting => tab.click("Prompt me")
    :acting => tab.click("Do the telephone")
    :thinking => tab.type("You play", "Nobody, just watch")
    :making_up => ask_for_a_scene(tab, :parrot)
    :notices => tab.click("Read the notices")
    :farce => tab.click("Watch the farce")
    :rules => tab.click("Rules")
    :programme => open_programme(tab)
  }

  tab.visit(kettle_link)
  sounds = Loudspeaker.play.calls.size
  tab.hover(css("h1"))  // Left on the programme's button, the pointer would bring up its tooltip.
  wait(5s)
  expect tab.screen() == open_in("friend", kettle_link).screen()
  expect Loudspeaker.play.calls.size == sounds
}

test "the same link can be opened again in a tab, and the browser's Back doesn't reopen it" {
  tab = open_page()
  tab.visit(kettle_link)
  tab.click("Take back")
  tab.visit(kettle_link)
  expect_the_kettle(tab)

  tab.click("Take back")
  tab.back()
  expect tab.is_visible("Parrot, pick a noise") and tab.address() == "/"
}

test "a link that can't be read changes nothing, in an open tab or a new one" {
  set_time_limit(2m)
  link = each(
    kettle_link.first_bytes(kettle_link.size - 2),
    kettle_link.replace("2b43", "1f43"),
    kettle_link + ".",
    "/#",
    "/#%ff%",
    "/#0102010000000031a4951d41",  // Mrs Latch moves first.
  )
  first = open_page()
  win_first_scene(first)
  first.click("Start again")
  play(first, "doorbell", "Do the doorbell")
  is_same_tab = each(true, false)
  if is_same_tab { first.click("kettle") }
  (before, kept) = (first.screen(), all_that_is_kept(first))
  tab = if is_same_tab { first } else { open_tab(link) }
  if is_same_tab { tab.visit(link) }

  wait(1m)
  expect tab.is_visible(unreadable)
  tab.click("OK")
  wait(1s)
  expect tab.screen() == before and all_that_is_kept(tab) == kept
  expect way_back(tab) == "Back to A Wrong Number"
}

test "the complaint about a link is made once, and goes when a good one is opened" {
  tab = open_in("friend", "/#03")
  tab.visit("/#0302")
  wait(1s)
  expect tab.count(css(".toast")) == 1 and tab.is_visible(unreadable)
  tab.visit(kettle_link)
  wait(1s)
  expect_the_kettle(tab)
}

fn play_to_the_kettle(tab: BrowserTab) {
  tab.type("You play", "Both, with a friend")
  play(tab, "telephone", "Do the telephone")
  tab.click("Call Colonel")
  tab.click(css(".turn .primary"))
  wait(40s)
  play(tab, "kettle", "Do the kettle")
}

test "a friend gets the match as it stood, and can take a move back" {
  sender = open_page()
  play_to_the_kettle(sender)
  link = copy_link(sender)
  expect link == kettle_link

  friend = open_in("friend", link)
  expect_the_kettle(friend)
  expect friend.screen() == sender.screen()
  friend.click("Take back")
  expect friend.is_visible("Parrot, pick a noise") and tally(friend)[0] == "3:45"
  expect outlooks(friend)
    == ["parlour", "study", "study", "parlour"].map(room => "Is in the {room}.")
}

test "a friend's moves outlast a reload, and change neither the link nor the sender's match" {
  sender = open_page()
  play_to_the_kettle(sender)
  link = copy_link(sender)
  friend = open_in("friend", link)
  play(friend, "Do nothing", "Get on with the washing")
  expect friend.is_visible("The parrot wins") and tally(friend)[0] == "3:50"
  friend.reload()
  expect friend.is_visible("The parrot wins") and tally(friend)[0] == "3:50"

  expect_the_kettle(open_in("third", link))
  expect_the_kettle(sender)
}

test "a made-up scene is sent with its skill, and without the sound setting" {
  set_time_limit(2m)
  sender = open_page()
  sender.click("Sound")
  sender.type("The page is", "Flawless")
  ask_for_a_scene(sender, :parrot)
  wait(5s)

  friend = open_in("friend", copy_link(sender))
  expect tally(friend) == ["3:35", "5 rounds until tea", "Mrs Latch has 1 call"]
  expect settings(friend) == ["parrot", "flawless"]
  expect friend.attribute("Sound", "aria-pressed") == "true"

  // The screen has the title, and each resident's room and trust.
  friend.click("Sound")
  expect friend.screen() == sender.screen() and title(friend) != "A Wrong Number"
}

fn notices(tab: BrowserTab) -> List<Text> {
  tab.click("Read the notices")
  found = tab.texts(css(".notices li"))
  tab.click("Close the notices")
  found
}

test "a finished match opens at its verdict in an open tab, with its notices and its farce" {
  set_time_limit(2m)
  sender = open_page()
  for _ in 0..4 { play(sender, "doorbell", "Do the doorbell") }
  friend = open_in("friend", "/")
  friend.visit(copy_link(sender))
  wait_for_the_critic(friend)
  expect friend.texts(css(".clock, .verdict, .summing-up")) == [
    "4:00",
    "The housekeeper wins",
    "The turning point was the parrot's blunder at 3:40: the doorbell.",
  ]
  expect notices(friend) == notices(sender) and notices(friend).size == 8
  expect farce(friend) == farce(sender) and farce(friend).size == 34
}

test "a link without its last character leaves the friend's match alone" {
  friend = open_page()
  play(friend, "doorbell", "Do the doorbell")
  friend.visit(kettle_link.first_bytes(kettle_link.size - 1))
  expect friend.is_visible(unreadable) and friend.is_visible("Parrot, pick a noise")
  expect tally(friend) == ["3:45", "3 rounds until tea", "Mrs Latch has 1 call"]
  expect way_back(friend) is none
}

test "a phone has room to say that a link was copied, or can't be read" {
  set_time_limit(2m)
  tab = open_page()
  tab.resize(320, 568)
  tab.visit("/#03")
  open_programme(tab)
  tab.click(copy_button)
  wait(1s)
  expect tab.is_visible("Copied") and not tab.overflows_horizontally(css("html, dialog"))
  for box in tab.bounding_boxes(css(".copy-link, .toast")) {
    expect 0.0 <= box.x and box.x + box.width <= 320.0 and box.y + box.height <= 568.0
  }
}

test "copying a link changes nothing, not even the move that's picked" {
  tab = open_page()
  win_first_scene(tab)
  tab.click("Start again")
  play(tab, "doorbell", "Do the doorbell")
  tab.click("kettle")
  (before, kept) = (tab.screen(), all_that_is_kept(tab))
  link = copy_link(tab)
  expect tab.screen() == before and all_that_is_kept(tab) == kept
  expect open_in("friend", link).is_visible("Pick a move to see who'll walk")
}

test "a link that's copied while a ring is being acted has that ring, and the page answers it" {
  sender = open_page()
  sender.click("telephone")
  sender.click("Do the telephone")
  friend = open_in("friend", copy_link(sender))
  expect friend.is_visible("The page is thinking…")
  wait(40s)
  expect tally(friend) == ["3:45", "3 rounds until tea", "Mrs Latch has 0 calls"]
}
