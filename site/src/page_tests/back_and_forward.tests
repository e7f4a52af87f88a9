// Back and Forward can wake an earlier visit just as it was left, and that's reopening the page
// too.
import test_tabs { BrowserTab, css, open_tab }
import ./player { drive_off, job_button, push_from }
import ./screen { figures }
import ./shed { load_the_box }

with test_tabs

// The simulated browser always loads a page afresh, so this asks for a layout, which needs
// Chromium.
fn open_in_chromium() -> BrowserTab {
  tab = open_tab("/")
  _ = tab.bounding_box(css(".app"))
  tab
}

// The address differs so that the earlier visit stays in the tab's history.
fn come_again(tab: BrowserTab) { tab.visit("/?again") }

test "Back gives back no touch that a later visit spent" {
  tab = open_in_chromium()
  push_from(tab, [0])
  come_again(tab)
  push_from(tab, [90, 180, 270])
  tab.back()
  expect figures(tab)[0] == "4 of 13"
  push_from(tab, [45])
  tab.reload()
  expect figures(tab)[0] == "5 of 13"
}

test "Back doesn't forget a crash in a later visit" {
  tab = open_in_chromium()
  load_the_box(tab)
  tab.type("Turn", "0")
  come_again(tab)
  drive_off(tab, button: "Drive off anyway")
  tab.click("Back up and reload")
  tab.back()
  expect tab.attribute(css(".load"), "points") == "-2,-2.5 2,-2.5 2,0.5 -2,4.5"
  expect tab.is_disabled("Measure") and tab.is_disabled("Draw")
  tab.type("Turn", "-90")
  tab.click("Drive off")
  tab.click("Jobs")
  expect tab.count(css(".lit")) == 1
}

// These go through every stage, two dialogs, a crash, a delivery and the start of another job.
const presses: List<Text> = [
  "Push from 45°", "Aim between the notches", "Aim clockwise", "Push from 46°", "Draw",
  "Pin round the wrapper", "Load", "Drive off anyway", "Skip to the end", "Back up and reload",
  "Jobs", "Start this job again", "Start afresh", "Help", "Got it", "Jobs",
  job_button(3), "Push from 45°",
]

fn press_all(tab: BrowserTab, buttons: [Text]) {
  for button in buttons { tab.click(button) }
}

type Way = back | forward

test "whatever two visits did, coming back to the first shows what a reload does, and saves nothing" {
  set_time_limit(2m)
  way = each(Way.all)
  (left_at, played_to) =
    each((0, 4), (4, 4), (4, 6), (6, 6), (6, 8), (8, 8), (7, 10), (12, 12), (14, 14), (9, 18))
  tab = open_in_chromium()
  tab.set_frame_rate(4)
  if way == :forward { come_again(tab) }
  press_all(tab, presses[..left_at])
  if way == :forward { tab.back() } else { come_again(tab) }
  tab.reload()
  press_all(tab, presses[left_at..played_to])

  saved = (tab.stored(:local, "job"), tab.stored(:local, "progress"))
  if way == :forward { tab.forward() } else { tab.back() }
  shown = tab.screen()
  tab.reload()
  expect shown == tab.screen()
  expect (tab.stored(:local, "job"), tab.stored(:local, "progress")) == saved
}

test "Back gives back no touch that couldn't be saved" {
  tab = open_in_chromium()
  push_from(tab, [0])
  tab.set_storage_full(true)
  push_from(tab, [90])
  come_again(tab)
  tab.back()
  expect figures(tab)[0] == "2 of 13"
}

test "after Back, Tab still stops at a peg, though a later visit swept the one that it was at" {
  tab = open_in_chromium()
  tab.click("Draw")
  come_again(tab)
  tab.click("Measure")
  push_from(tab, [0])
  tab.click("Draw")
  tab.back()
  expect tab.count(css(".spot[tabindex='0']")) == 1
}
