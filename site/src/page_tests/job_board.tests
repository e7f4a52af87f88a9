// Starting a job, and when the board asks before dropping the one in hand.
import test_tabs { BrowserTab, css, open_tab, wait }
import ./player { choose_job, draw_and_load, drive_off, job_button, pin, push_from }
import ./screen { figures }
import ./shed { load_the_box, shed }

with test_tabs

fn is_asking(tab: BrowserTab) -> Bool { tab.is_visible("Start afresh") }

test "the job in hand is only dropped for another on a yes, and isn't kept after that" {
  tab = open_tab("/")
  load_the_box(tab)
  tab.reload()
  (screen, saved) = (tab.screen(), tab.stored(:local, "job"))
  choose_job(tab, 1)
  expect tab.screen() == screen and tab.stored(:local, "job") == saved

  choose_job(tab, 2)
  tab.click("Keep my work")
  tab.click(job_button(2))
  tab.press("escape")
  tab.click("Close")
  expect tab.screen() == screen and tab.stored(:local, "job") == saved

  choose_job(tab, 2)
  tab.click("Start afresh")
  expect tab.is_visible("Job 2: The Flatiron Bakery, down Pretzel Row")
  expect figures(tab)[0] == "0 of 13" and tab.count(css("dialog")) == 0

  choose_job(tab, 1)
  expect tab.is_visible("Job 1: The Potting Shed, down Dogleg Lane")
  expect figures(tab)[0] == "0 of 13" and tab.count(css("dialog")) == 0
}

test "the question names the job that would start, and the one whose work would be lost" {
  warning = "You’ll lose your touches and pins on The Potting Shed."
  question = css("[role=alertdialog] :is(h2, p)")
  tab = open_tab("/")
  push_from(tab, [0])
  choose_job(tab, 2)
  expect tab.texts(question) == ["Start The Flatiron Bakery?", warning]
  tab.click("Keep my work")
  tab.click("Start this job again")
  expect tab.texts(question) == ["Start this job again?", warning]
}

table State     | asks: Bool {
  untouched     | false
  unpinned      | false
  touched       | true
  pinned        | true
  crashed       | true
  backed_up     | true
  arriving      | false
  delivered     | false
  started_again | true
}

fn reach(tab: BrowserTab, state: State) {
  match state {
    :untouched => {}
    :touched => tab.click("Push from 45°")
    :pinned | :unpinned => {
      tab.click("Draw")
      pin(tab, [(0, 0)])
      if state == :unpinned { pin(tab, [(0, 0)]) }
    }
    :crashed | :backed_up => {
      draw_and_load(tab, shed)
      drive_off(tab, button: "Drive off anyway")
      if state == :backed_up { tab.click("Back up and reload") }
    }
    :arriving => {
      draw_and_load(tab, shed)
      tab.type("Turn", "-90")
      tab.click("Drive off")
    }
    :delivered => {
      draw_and_load(tab, shed)
      tab.type("Turn", "-90")
      drive_off(tab)
    }
    :started_again => {
      reach(tab, :delivered)
      tab.click("Do this one again")
      reach(tab, :touched)
    }
  }
}

test "the board asks just when there's a touch or a pin, and this attempt isn't delivered" {
  set_time_limit(2m)
  (state, button) = (each(State.all), each("Start this job again", job_button(2)))
  tab = open_tab("/")
  reach(tab, state)
  tab.click("Jobs")
  tab.click(button)
  expect is_asking(tab) == state.asks
  if state.asks { tab.click("Start afresh") }

  // The fresh attempt is the one that's kept.
  tab.reload()
  expect tab.has_text(css("hgroup"), "Job 1") == (button == "Start this job again")
  expect figures(tab)[0] == "0 of 13"
  tab.click("Draw")
  expect tab.count(css(".pin")) == 0
}

test "Enter never accepts, whether it's pressed again and again or held down" {
  (from, is_held) = (each("Jobs", "Start this job again"), each(false, true))
  tab = open_tab("/")
  choose_job(tab, 2)
  tab.click("Push from 45°")
  if from != "Jobs" { tab.click("Jobs") }
  tab.focus(from)

  var has_asked = false
  if is_held { tab.key_down("enter") }
  for _ in 0..8 {
    if is_held { tab.key_repeat("enter") } else { tab.press("enter") }
    has_asked = has_asked or is_asking(tab)
    wait(300ms)
    expect figures(tab)[0] == "1 of 13"
  }

  // A key that's held presses once, which from "Jobs" only opens the board.
  expect has_asked == not (is_held and from == "Jobs")
}

test "the keys can accept, by moving to the other answer" {
  tab = open_tab("/")
  tab.click("Push from 45°")
  tab.click("Jobs")
  tab.press_in("Start this job again", "enter")
  expect tab.is_focused("Keep my work")
  for key in ["tab", "enter"] { tab.press(key) }
  expect figures(tab)[0] == "0 of 13"
}

type Way = from_the_board | after_a_delivery | after_a_reload

// The second house has corners at (-4, 4), (0, -4) and (4, 0).
test "however a job is started, its own house is measured and moved" {
  set_time_limit(2m)
  way = each(Way.from_the_board, Way.after_a_delivery, Way.after_a_reload)
  tab = open_tab("/")
  if way == :after_a_delivery {
    draw_and_load(tab, shed)
    tab.type("Turn", "-90")
    drive_off(tab)
    tab.click("Take the next job")
  } else {
    choose_job(tab, 2)
    if way == :after_a_reload { tab.reload() }
  }

  push_from(tab, [90, 0, 45])
  for (degrees, distance) in [(0, "4"), (-90, "4"), (-45, "2.828")] {
    expect tab.attribute(css(".chalk[transform='rotate({degrees})']"), "d") == "M{distance} -8v16"
  }

  draw_and_load(tab, [(-4, 4), (0, -4), (4, 0)])
  for (slider, amount) in [("Turn", "63"), ("Forward", "0.9"), ("Sideways", "-0.9")] {
    tab.type(slider, amount)
  }

  drive_off(tab)
  expect tab.attribute(css(".house"), "points") == "-4.48,-2.648 4.464,-2.716 2.716,2.664"
  expect tab.is_visible("The Flatiron Bakery has arrived. You used 3 touches, and par is 9.")
  tab.click("Jobs")
  expect tab.count(css(".job:nth-child(2) .lit")) == 1
}
