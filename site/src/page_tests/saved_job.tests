// Reopening the page brings back the job as it was left.
import test_tabs { BrowserTab, css, open_tab, wait }
import ./player { choose_job, draw_and_load, drive_off, open_with, pin, push_from }
import ./screen { advice, figures, readings }
import ./shed { load_the_box, measure_shed, saved_box, shed }

with test_tabs

fn stage(tab: BrowserTab) -> Text { tab.texts(css("[role=tab][aria-selected=true]")).join("") }

fn chalk_lines(tab: BrowserTab) -> List<(Text?, Text?)> {
  List.filled_by(tab.count(css(".chalk")), i => {
    line = css(".chalk:nth-last-child({i + 1})")
    (tab.attribute(line, "transform"), tab.attribute(line, "d"))
  })
}

fn win_three_stars_and_reload(tab: BrowserTab) {
  measure_shed(tab)
  tab.click("Draw")
  tab.click("Pin the flags")
  tab.click("Load")
  tab.type("Turn", "-90")
  tab.click("Drive off")
  wait(1s)
  tab.reload()
  expect tab.is_visible("Home and dry") and tab.count(css(".earned")) == 3
  tab.click("Jobs")
  expect tab.attribute(css(".job:first-child .stars"), "aria-label") == "3 stars"
}

test "a reload brings back the touches, the pins, the placement and the stage" {
  tab = open_tab("/")
  load_the_box(tab)
  tab.click("Measure")
  lines = chalk_lines(tab)
  tab.click("Load")
  tab.type("Forward", "0.3")
  tab.type("Sideways", "-0.7")

  tab.reload()
  expect stage(tab) == "Load" and readings(tab) == "-90° 0.3 -0.7"
  tab.click("Draw")
  expect tab.attribute(css(".string"), "points") == "-2,-3 2,-3 2,4 -2,4"
  expect tab.count(css(".pin")) == 4
  tab.click("Measure")
  expect figures(tab)[0] == "4 of 13" and lines.size == 4 and chalk_lines(tab) == lines
  push_from(tab, [90])
  expect figures(tab)[0] == "4 of 13" and tab.is_disabled("Push from 90°")
}

test "each kind of move is saved as it's made, and an odd angle still costs three" {
  tab = open_tab("/")
  tab.click("Aim between the notches")
  tab.click("Aim clockwise")
  tab.click("Push from 46°")
  tab.reload()
  expect figures(tab) == ["3 of 13", "9", "1"]
  tab.click("Draw")
  tab.reload()
  tab.click("Pin the flags")
  tab.reload()
  expect tab.count(css(".pin")) == 1
  pin(tab, [(0, 0)])
  tab.reload()
  expect tab.count(css(".pin")) == 2
  tab.click("Pull all pins")
  tab.reload()
  expect stage(tab) == "Draw" and tab.count(css(".pin")) == 0
}

test "a reload during a trip shows its end, and its stars have been saved" {
  win_three_stars_and_reload(open_tab("/"))
}

test "a reload dodges no crash and forgets none, but starting again is a fresh attempt" {
  set_time_limit(2m)
  tab = open_tab("/")
  draw_and_load(tab, shed)
  foreseen = tab.attribute(css("polygon.ghost"), "transform")
  tab.click("Drive off anyway")
  wait(1s)
  tab.reload()
  expect tab.is_visible("Crunch!") and tab.attribute(css(".cargo"), "transform") == foreseen

  tab.click("Back up and reload")
  tab.reload()
  expect stage(tab) == "Load" and not advice(tab).contains("leaves out")
  expect tab.attribute(css(".load"), "points") == "-2,-2.5 2,-2.5 2,0.5 -2,4.5"
  expect tab.is_disabled("Measure") and tab.is_disabled("Draw")

  tab.type("Turn", "-90")
  drive_off(tab)
  expect tab.texts(css(".earned")) == ["Delivered in one piece"]
  tab.reload()
  expect tab.texts(css(".earned")) == ["Delivered in one piece"]

  tab.click("Do this one again")
  win_three_stars_and_reload(tab)
}

test "with two tabs open, the whole job of the last one played in is kept" {
  is_same_job = each(true, false)
  (first, second) = (open_tab("/"), open_tab("/"))
  if not is_same_job { choose_job(second, 3) }

  first.click("Push from 45°")
  second.click("Draw")
  pin(second, [(0, 0), (1, 0)])
  third = open_tab("/")
  expect third.screen() == second.screen().replace("[Undo]", "[Undo, disabled]")
  expect third.count(css(".pin")) == 2 and second.is_enabled("Undo")
  expect third.count(css(".chalk")) == 0

  // Opening a tab isn't playing in it, and nor is a trip that rolls on by itself.
  pin(third, [(0, 1)])
  third.click("Load")
  third.set_frame_rate(4)
  third.click(css(".panel > button"))
  first.click("Aim clockwise")
  first.click("Push from 56°")
  _ = open_tab("/")
  wait(30s)
  second.reload()
  expect second.is_visible("Job 1: The Potting Shed, down Dogleg Lane")
  expect stage(second) == "Measure" and figures(second) == figures(first)
  expect figures(second)[0] == "2 of 13" and chalk_lines(second) == chalk_lines(first)
  second.click("Draw")
  expect second.count(css(".pin")) == 0
}

test "a tab that slept through another's play still saves the whole of its own job" {
  tab = open_tab("/")
  tab.click("Push from 45°")
  tab.store(:local, "progress", `{"current":3,"deliveries":[{"job":2,"stars":3}]}`, is_heard: false)
  tab.store(:local, "job", "null", is_heard: false)
  tab.click("Draw")
  tab.reload()
  expect stage(tab) == "Draw" and figures(tab)[2] == "12"
  tab.click("Jobs")
  expect tab.count(css(".job:nth-child(2) .lit")) == 3
}

// Two pins make no drawing, so this can't have set off, or have been loaded before grips were
// saved.
const saved_flat = saved_box().replace(`{"x":2,"y":-3},{"x":2,"y":4},`, "")

test "the box is saved like this" {
  tab = open_tab("/")
  load_the_box(tab)
  expect tab.stored(:local, "job") == saved_box()
}

test "a saved job that can't be read, or couldn't have been played, starts afresh with its stars" {
  (part, damage) = each(
    (saved_box(), ""),
    (saved_box(), `{}`),
    (`false}`, "fal"),
    (`,"has_seen_house":false`, ""),
    ("270]", "270,1,2,3,45]"),
    ("270]", "270,90]"),
    ("270]", "360]"),
    (`"job":1`, `"job":2`),
    (`"x":2,"y":4`, `"x":3,"y":4`),
    (`"x":2,"y":4`, `"x":6,"y":6`),
    (`"x":2,"y":4`, `"x":2,"y":-3`),
    (saved_box(), saved_flat.replace(`"load"`, `"move"`)),
    (saved_box(), saved_flat.replace(`"grip":{"x":0,"y":0.5},`, "")),
    (`"x":0,"y":0.5`, `"x":50,"y":0`),
    (`"x":0,"y":0.5`, `"x":-5,"y":-5`),
    (`"x":0,"y":0.5`, `"x":0,"y":1e999`),
    (`"x":0,"y":0.5`, `"x":0`),
    (":-90", ":-90.5"),
    (":-90", ":270"),
    (`"right":0`, `"right":2.1`),
    (`"right":0`, `"right":1e999`),
    (`"load"`, `"done"`),
    ("false", "true"),
  )
  tab = open_with(job: saved_box(), progress: `{"current":1,"deliveries":[{"job":2,"stars":2}]}`)
  expect stage(tab) == "Load"

  tab.store(:local, "job", saved_box().replace(part, damage))
  tab.reload()
  expect tab.is_visible("Job 1: The Potting Shed, down Dogleg Lane")
  expect figures(tab)[0] == "0 of 13" and tab.is_visible("Try the wrapper on the trailer")
  tab.click("Draw")
  expect tab.count(css(".pin")) == 0
  tab.click("Jobs")
  expect tab.count(css(".lit")) == 2 and tab.count(css(".job:nth-child(2) .lit")) == 2
}

test "when nothing can be saved, the page says so and play goes on" {
  tab = open_tab("/")
  tab.set_storage_full(true)
  tab.click("Push from 45°")
  expect figures(tab)[0] == "1 of 13" and tab.screen().contains("saved")
}
