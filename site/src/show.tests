import test_tabs { becomes_true, css, wait }
import ./audio/output { Loudspeaker }
import ./steps { Earplugs, open_page, outlooks, tally }

with test_tabs, Loudspeaker = Earplugs {}

test "a round is acted out, and the cards don't run ahead of it" {
  tab = open_page()
  tab.type("You play", "Both, with a friend")
  tab.click("telephone")
  tab.click("Do the telephone")
  expect tab.texts(css(".bubble")) == ["Brring-brring!"]
    and tab.count(css(".telephone.ringing")) == 1
  tab.click("Skip")
  tab.type("Door to shut", "The study hatch")
  tab.click("Shut the study hatch")
  expect becomes_true(10s, () => tab.is_visible("They want me back. I knew it!"))
  expect tab.count(css(".colonel .telephone .full")) == 3 and tab.count(css(".door.shut")) == 1
  expect becomes_true(10s, () => tab.is_visible("Who is a pretty boy, sir?"))
  expect tab.count(css(".colonel .telephone .full")) == 2 and tab.count(css(".door.shut")) == 0
  expect tab.count(css(".tin.raided")) == 0
  tab.click("Skip")
  expect tab.count(css(".tin.raided")) == 1 and tab.count(css(".bubble")) == 0
}

test "taking back in the middle of a walk puts everyone back" {
  tab = open_page()
  before = outlooks(tab)
  tab.click("telephone")
  tab.click("Do the telephone")
  expect becomes_true(20s, () => tab.count(css(".walking")) == 1)
  tab.click("Take back")
  wait(20s)
  expect outlooks(tab) == before and tally(tab)[2] == "Mrs Latch has 1 call"
  expect tab.count(css(".walking")) == 0
}
