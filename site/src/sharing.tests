import test_tabs { BrowserTab, css, open_tab, wait }
import ./audio/output { Loudspeaker }
import ./steps {
  Earplugs, choose_scene, go_back_to, offer, open_page, play, tally, title, win_first_scene,
}

with test_tabs, Loudspeaker = Earplugs {}

const unreadable = "That link can't be read"

// Two friends, in A Wrong Number: the telephone, a call to the Colonel, and the kettle.
const kettle_link = "/#030207000000002b431f4eca4ad8"

fn open_in(browser: Str, link: Str) -> BrowserTab {
  tab = open_tab(link, browser: browser)
  tab.set_frame_rate(5)
  tab
}

fn settings(tab: BrowserTab) -> List<Text> { [tab.value("You play"), tab.value("The page is")] }

fn expect_the_kettle(tab: BrowserTab) {
  expect title(tab) == "A Wrong Number" and settings(tab) == ["both", "wily"]
  expect tally(tab) == ["3:45", "3 rounds until tea", "Mrs Latch has 0 calls"]
  expect tab.is_visible("Mrs Latch, the kettle will ring again")
  expect tab.is_disabled(css(".turn .primary")) and not tab.is_visible(unreadable)
}

test "a link puts its match on without acting it, and leaves the rest of the address" {
  page = each("/", "/?from=a%20friend")
  tab = open_in("friend", kettle_link.replace("/", page))
  expect_the_kettle(tab)
  expect tab.address() == page and Loudspeaker.play.calls.is_empty()
  tab.reload()
  expect_the_kettle(tab)
}

test "the match that a link replaces is set aside, in an open tab or a new one" {
  first = open_page()
  first.type("The page is", "Dozy")
  choose_scene(first, :vicar)
  play(first, "kettle", "Do the kettle")
  left = first.screen()
  tab = if each(true, false) { first } else { open_tab(kettle_link) }
  if tab == first { tab.visit(kettle_link) }

  expect_the_kettle(tab)
  go_back_to(tab, "Waiting for the Vicar")
  expect tab.screen() == left
}

type Business =
  | picking
  | prompting
  | acting
  | thinking
  | making_up
  | notices
  | farce
  | rules
  | programme

test "a link stops whatever an open tab was doing" {
  set_time_limit(2m)
  business = Business.all[each(0..9)]
  tab = open_page()
  if business is :notices | :farce { win_first_scene(tab) } else { tab.click("telephone") }
  match business {
    :picking => {}
    :prompting => tab.click("Prompt me")
    :acting => tab.click("Do the telephone")
    :thinking => tab.type("You play", "Nobody, just watch")
    :making_up => {
      tab.click(css(".marquee .scene"))
      tab.click("Make up a scene for the parrot")
    }
    :notices => tab.click("Read the notices")
    :farce => tab.click("Watch the farce")
    :rules => tab.click("Rules")
    :programme => tab.click(css(".marquee .scene"))
  }

  tab.visit(kettle_link)
  sounds = Loudspeaker.play.calls.size
  wait(5s)
  expect tab.screen() == open_in("friend", kettle_link).screen()
  expect Loudspeaker.play.calls.size == sounds
}

test "the same link can be opened again in a tab, and the browser's Back doesn't reopen it" {
  tab = open_page()
  tab.visit(kettle_link)
  tab.click("Take back")
  tab.visit(kettle_link)
  expect_the_kettle(tab)

  tab.click("Take back")
  tab.back()
  expect tab.is_visible("Parrot, pick a noise") and tab.address() == "/"
}

fn all_that_is_kept(tab: BrowserTab) -> List<(Text, Text?)> {
  tab.stored_keys(:local).map(key => (key, tab.stored(:local, key)))
}

test "a link that can't be read changes nothing, in an open tab or a new one" {
  set_time_limit(2m)
  link = each(
    kettle_link.first_bytes(kettle_link.size - 2),
    kettle_link.replace("2b43", "1f43"),
    kettle_link + ".",
    "/#",
    "/#%ff%",
    "/#0102010000000031a4951d41",  // Mrs Latch moves first.
  )
  first = open_page()
  win_first_scene(first)
  first.click("Start again")
  play(first, "doorbell", "Do the doorbell")
  is_same_tab = each(true, false)
  if is_same_tab { first.click("kettle") }
  (before, kept) = (first.screen(), all_that_is_kept(first))
  tab = if is_same_tab { first } else { open_tab(link) }
  if is_same_tab { tab.visit(link) }

  wait(1m)
  expect tab.is_visible(unreadable)
  tab.click("OK")
  wait(1s)
  expect tab.screen() == before and all_that_is_kept(tab) == kept
  expect offer(tab) == "Back to A Wrong Number"
}

test "the complaint about a link is made once, and goes when a good one is opened" {
  tab = open_in("friend", "/#03")
  tab.visit("/#0302")
  wait(1s)
  expect tab.count(css(".toast")) == 1 and tab.is_visible(unreadable)
  tab.visit(kettle_link)
  wait(1s)
  expect_the_kettle(tab)
}
