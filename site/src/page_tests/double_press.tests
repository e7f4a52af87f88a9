// The second half of a double click or tap mustn't work whatever the first half uncovered.
import test_tabs { BrowserTab, css, open_tab, wait }
import ../geometry/point { Point }
import ./player {
  Pointer, choose_job, draw_and_load, drive_off, job_button, open_on_screen, press_at,
  scroll_to_bottom,
}
import ./screen { figures, middle_of, outlook, readings }
import ./shed { load_the_box, saved_box, shed }

with test_tabs

// A hand drifts a little between the two halves.
fn press_twice_at(tab: BrowserTab, pointer: Pointer, place: Point) {
  press_at(tab, pointer, place)
  wait(200ms)
  press_at(tab, pointer, place.plus(Point(4.0, 3.0)))
}

// What a press can land on, and then find the yard in its place.
type Cover = a_job | a_fresh_start | a_yes | the_help | a_backdrop | the_next_job

fn bring_up(tab: BrowserTab, cover: Cover) -> Point {
  match cover {
    :a_job => {
      tab.click("Jobs")
      middle_of(tab, job_button(3))
    }
    :a_fresh_start => {
      tab.click("Jobs")
      middle_of(tab, "Start this job again")
    }
    :a_yes => {
      tab.click("Push from 45°")
      choose_job(tab, 3)
      middle_of(tab, "Start afresh")
    }
    :the_help => {
      tab.resize(800, 900)
      tab.click("Help")
      middle_of(tab, "Got it")
    }
    :a_backdrop => {
      tab.click("Jobs")
      Point(200.0, 400.0)
    }
    :the_next_job => {
      // On a small screen, the page scrolls back to the yard as the job starts.
      tab.resize(360, 440)
      draw_and_load(tab, shed)
      tab.type("Turn", "-90")
      drive_off(tab)
      tab.focus("Do this one again")
      middle_of(tab, "Take the next job")
    }
  }
}

test "a double click on a job starts it with no touch spent" {
  tab = open_tab("/")
  tab.click("Jobs")
  tab.double_click(job_button(3))
  expect figures(tab)[0] == "0 of 17"
}

test "a double press that uncovers the yard spends nothing, and the next press there does" {
  set_time_limit(2m)
  (cover, pointer) = (each(Cover.all), each(Pointer.all))
  tab = open_tab("/")
  tab.set_frame_rate(4)
  place = bring_up(tab, cover)
  wait(1s)
  press_twice_at(tab, pointer, place)
  expect figures(tab)[0].starts_with("0 of ")
  wait(600ms)
  press_at(tab, pointer, place)
  expect figures(tab)[0].starts_with("1 of ")
}

test "a double press on the yard pushes once, and a quick press elsewhere pushes again" {
  pointer = each(Pointer.all)
  tab = open_tab("/")
  tab.click("Aim between the notches")

  // So near the middle, the drift comes to more than a degree.
  middle = middle_of(tab, css(".yard"))
  press_twice_at(tab, pointer, middle.plus(Point(100.0, -10.0)))
  expect figures(tab)[0] == "3 of 13"
  press_at(tab, pointer, middle.plus(Point(100.0, -60.0)))
  expect figures(tab)[0] == "6 of 13"
}

test "a double press on the board never accepts the question that it brings up" {
  set_time_limit(2m)
  pointer = each(Pointer.all)
  tab = open_tab("/")
  tab.set_frame_rate(4)
  tab.click("Push from 45°")
  choose_job(tab, 4)
  wait(1s)
  yes = middle_of(tab, "Start afresh")
  tab.double_click("Keep my work")
  expect not tab.is_visible("Start afresh")
  wait(1s)

  // There's a job on the board just where the answer will be.
  press_twice_at(tab, pointer, yes)
  expect tab.is_visible("Start afresh") and figures(tab)[0] == "1 of 13"
  wait(1s)
  press_at(tab, pointer, yes)
  expect figures(tab)[0].starts_with("0 of ")
}

fn along(tab: BrowserTab, button: Str, share: F64) -> Point {
  box = tab.bounding_box(button)
  Point(box.x + box.width * share, box.y + box.height / 2.0)
}

test "a double tap on Load the trailer sets no slider, and a later tap there does" {
  set_time_limit(2m)
  (width, height) = each((390, 844), (390, 800), (820, 1180))
  tab = open_on_screen(:finger, width, height)
  load_the_box(tab)
  tab.click("Draw")
  scroll_to_bottom(tab, height)
  spot = along(tab, "Load the trailer", 0.75)
  press_at(tab, :finger, spot)
  wait(120ms)
  press_at(tab, :finger, spot)
  expect readings(tab) == "-90° 0.0 0.0" and outlook(tab) == "Certain"
  wait(600ms)
  press_at(tab, :finger, spot)
  expect readings(tab) != "-90° 0.0 0.0"
}

// Every button that puts another stage, or the stage behind a dialog, in its place.
table Door | button: Str                      | stage: Str | turn: Int | dialog: Str {
  trying   | "Try the wrapper on the trailer" | "measure"  | -90       | ""
  drawing  | "Draw the footprint"             | "measure"  | -90       | ""
  loading  | "Load the trailer"               | "draw"     | -90       | ""
  driving  | "Drive off"                      | "load"     | -90       | ""
  backing  | "Back up and reload"             | "move"     | 0         | ""
  next     | "Take the next job"              | "move"     | -90       | ""
  again    | "Do this one again"              | "move"     | -90       | ""
  help     | "Got it"                         | "load"     | -90       | "Help"
  board    | "Close"                          | "load"     | -90       | "Jobs"
}

test "whatever a press uncovers, more presses straight after on the same spot do nothing to it" {
  set_time_limit(3m)
  (pointer, width, height) =
    each((Pointer.finger, 390, 844), (Pointer.finger, 820, 1180), (Pointer.mouse, 900, 400))
  door = each(Door.all)
  tab = open_on_screen(pointer, width, height)
  tab.store(:local, "job", saved_box(stage: door.stage, turn: door.turn))
  tab.reload()
  if not door.dialog.is_empty() { tab.click(door.dialog) }
  tab.focus(door.button)
  wait(1s)
  spot = along(tab, door.button, 0.75)
  before = tab.screen()
  press_at(tab, pointer, spot)
  (shown, saved) = (tab.screen(), tab.stored(:local, "job"))
  expect shown != before

  // A short stage leaves nothing under the spot.
  page = tab.bounding_box(css(".app"))
  if spot.y + 3.0 > page.y + page.height { return }
  for drift in [Point(4.0, 3.0), Point(-10.0, -12.0), Point(0.0, 0.0)] {
    wait(300ms)
    press_at(tab, pointer, spot.plus(drift))
    expect tab.screen() == shown and tab.stored(:local, "job") == saved
  }
}
