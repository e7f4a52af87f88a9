// Undo, on Draw and on Load.
import test_tabs { BrowserTab, css, open_tab }
import ./player { Pointer, drag, drive_off, pin, push_from }
import ./screen { advice, is_gripped_at, marked, outlook, readings }
import ./shed { draw_the_box, load_the_box }

with test_tabs

// The pinned pegs, row by row from the north.
fn pins(tab: BrowserTab) -> List<Text> {
  List.filled_by(tab.count(css(".pin")), i => {
    id = tab.attribute(css(".spot:nth-child({i + 1} of [aria-checked=true])"), "id")
    (id else panic("a peg has no id")).replace("peg_", "").replace("_", ",")
  })
}

const box: List<Text> = ["-2,-3", "2,-3", "-2,4", "2,4"]

// Where the middle of the Turn slider's thumb is, at this many degrees.
fn thumb_at(tab: BrowserTab, degrees: F64) -> (F64, F64) {
  thumb_width = 16.0
  track = tab.bounding_box("Turn")
  (track.width / 2.0 + (track.width - thumb_width) * degrees / 360.0, track.height / 2.0)
}

test "Undo on Draw goes back one change at a time, until there are none" {
  tab = open_tab("/")
  expect not tab.is_visible("Undo")
  tab.click("Draw")
  expect tab.is_disabled("Undo")
  pin(tab, [(-2, -3), (2, -3), (-2, 4), (2, -3)])
  tab.click("Pull all pins")
  tab.click("Undo")
  expect pins(tab) == ["-2,-3", "-2,4"] and tab.count(css(".string")) == 0
  tab.click("Undo")
  expect pins(tab) == ["-2,-3", "2,-3", "-2,4"]
  expect tab.attribute(css(".string"), "points") == "-2,-3 2,-3 -2,4"
  for _ in 0..3 { tab.click("Undo") }
  expect pins(tab).is_empty() and tab.is_disabled("Undo")
}

test "pinning the flags is one change, and an undo is saved but its history isn't" {
  tab = open_tab("/")
  push_from(tab, [0, 270, 315, 90, 45])
  tab.click("Draw")
  pin(tab, [(0, 0)])
  tab.click("Pin the flags")
  expect pins(tab) == ["-2,-3", "2,-3", "0,0"]
  tab.click("Undo")
  expect tab.is_enabled("Undo")
  tab.reload()
  expect pins(tab) == ["0,0"] and tab.is_disabled("Undo")
}

test "Undo brings back no pin that a barrier has swept over" {
  tab = open_tab("/")
  tab.click("Draw")
  pin(tab, [(5, 0), (0, 0), (4, 0), (0, 1)])
  tab.click("Pull all pins")
  tab.click("Measure")
  push_from(tab, [90])
  tab.click("Draw")
  tab.click("Undo")
  expect pins(tab) == ["0,0", "0,1"] and tab.count(css(".string")) == 0
  tab.click("Undo")
  expect pins(tab) == ["0,0"]
  tab.click("Undo")
  expect pins(tab).is_empty() and tab.is_disabled("Undo")
}

test "starting the job again leaves nothing to undo" {
  tab = open_tab("/")
  draw_the_box(tab)
  pin(tab, [(0, 0)])
  tab.click("Undo")
  expect pins(tab) == box
  expect advice(tab) == "The whole house is certain to be inside your string."
  pin(tab, [(0, 0)])
  tab.click("Jobs")
  tab.click("Start this job again")
  tab.click("Start afresh")
  tab.click("Draw")
  expect tab.is_disabled("Undo")
}

test "a whole drag of the load is one change, and a press that doesn't move it is none" {
  pointer = each(Pointer.all)
  tab = open_tab("/")
  load_the_box(tab)
  lengthways = tab.attribute(css(".load"), "points")
  drag(tab, pointer, css(".deck"), [(0.0, 0.0), (0.0, 0.5), (0.0, 1.2), (0.0, 2.0)])
  expect readings(tab) == "-90° 0.0 2.0" and outlook(tab) == "Risky" and marked(tab).size == 3
  drag(tab, pointer, css(".deck"), [(0.0, 2.0)])
  tab.click("Undo")
  expect readings(tab) == "-90° 0.0 0.0" and outlook(tab) == "Certain" and marked(tab).is_empty()
  expect tab.value("Sideways") == "0" and tab.attribute(css(".load"), "points") == lengthways
}

test "each drag of the knob is a change, but nothing counts that leaves the load where it was" {
  tab = open_tab("/")
  load_the_box(tab, turn: 0)
  tab.click("Center the load")
  drag(tab, :mouse, css(".deck"), [(0.0, 0.0), (1.0, 1.0), (0.0, 0.0)])
  expect tab.is_disabled("Undo")
  drag(tab, :mouse, css(".deck"), [(3.6, 0.0), (3.0, -3.0), (0.0, -4.0)])
  drag(tab, :mouse, css(".deck"), [(0.0, -3.6), (4.0, 0.0), (0.0, 4.0)])
  tab.click("Center the load")
  expect readings(tab) == "90° 0.0 0.0"
  tab.click("Undo")
  expect readings(tab) == "-90° 0.0 0.0"
  tab.click("Undo")
  expect readings(tab) == "0° 0.0 0.0" and tab.is_disabled("Undo")
}

test "a drag from beside the knob turns the load and is a change, though it ends where it began" {
  tab = open_tab("/")
  tab.click("Load")
  drag(tab, :mouse, css(".deck"), [(3.6, 0.9), (3.6, 1.9), (3.6, 0.9)])
  expect readings(tab) == "14° 0.0 0.0"
  tab.click("Undo")
  expect readings(tab) == "0° 0.0 0.0" and tab.is_disabled("Undo")
}

test "undoing Center the load brings back the grip and the sliders, and leaves the pins" {
  tab = open_tab("/")
  load_the_box(tab, turn: 0)
  for (slider, amount) in [("Turn", "-90"), ("Forward", "0.5"), ("Sideways", "0.3")] {
    tab.type(slider, amount)
  }

  expect outlook(tab) == "Certain"
  tab.click("Draw")
  pin(tab, [(2, 4)])
  tab.click("Load")
  tab.click("Center the load")
  expect outlook(tab) == "Risky" and marked(tab).size == 2 and not is_gripped_at(tab, 0.0, 0.5)
  tab.click("Undo")
  expect is_gripped_at(tab, 0.0, 0.5) and readings(tab) == "-90° 0.5 0.3"
  expect outlook(tab) == "Certain"
  tab.click("Draw")
  expect pins(tab) == box[..3]
  tab.click("Load")
  drive_off(tab)
  expect tab.texts(css(".earned")) == ["Delivered in one piece", "Measured within par"]
}

test "a whole drag of a slider is one change, and so is each key press" {
  pointer = each(Pointer.all)
  tab = open_tab("/")
  load_the_box(tab, turn: 0)
  drag(tab, pointer, "Turn", [0.0, -30.0, -60.0, -90.0].map(turn => thumb_at(tab, turn)))
  expect tab.value("Turn") == "-90"
  for _ in 0..2 { tab.press_in("Turn", "right") }
  expect tab.value("Turn") == "-88"
  for turn in ["-89", "-90", "0"] {
    tab.click("Undo")
    expect tab.value("Turn") == turn and readings(tab) == "{turn}° 0.0 0.0"
  }

  expect tab.is_disabled("Undo")
}

test "a held key is one press, and a slider that's dragged back leaves the next change its own" {
  tab = open_tab("/")
  load_the_box(tab, turn: 0)
  drag(tab, :mouse, "Turn", [0.0, -90.0, 0.0].map(turn => thumb_at(tab, turn)))
  expect tab.is_disabled("Undo")
  drag(tab, :mouse, css(".deck"), [(0.0, 0.0), (1.0, 0.0)])
  tab.focus("Turn")
  tab.key_down("left")
  for _ in 0..4 { tab.key_repeat("left") }
  tab.key_up("left")
  expect readings(tab) == "-5° 1.0 0.0"
  tab.click("Undo")
  expect readings(tab) == "0° 1.0 0.0"
}

test "a slider that's set with no press, as a screen reader may, makes a change each time" {
  tab = open_tab("/")
  load_the_box(tab, turn: 0)
  for turn in 1..=25 { tab.type("Turn", "{turn}") }
  for turn in reverse 0..25 {
    tab.click("Undo")
    expect tab.value("Turn") == "{turn}"
  }

  expect tab.is_disabled("Undo")
}

test "after a crash, Undo restores the sliders, and the crane keeps hold of the true footprint" {
  tab = open_tab("/")
  load_the_box(tab, turn: 0)
  tab.click("Draw")
  pin(tab, [(2, 4)])
  tab.click("Load")
  tab.click("Center the load")
  tab.type("Turn", "-90")
  tab.type("Turn", "0")
  drive_off(tab, button: "Drive off anyway")
  tab.click("Back up and reload")
  tab.click("Undo")
  expect readings(tab) == "-90° 0.0 0.0" and outlook(tab) == "Certain"
  expect tab.attribute(css(".load"), "points") == "-2.5,2 -2.5,-2 0.5,-2 4.5,2"

  // All that's left after this is Center the load, which changed only the grip.
  tab.click("Undo")
  expect readings(tab) == "0° 0.0 0.0" and tab.is_disabled("Undo")
  tab.reload()
  expect is_gripped_at(tab, 0.0, -0.5) and tab.is_disabled("Draw")
}

test "Move has no Undo, and the next job has nothing to undo" {
  tab = open_tab("/")
  load_the_box(tab)
  tab.click("Drive off")
  expect not tab.is_visible("Undo")
  tab.click("Skip to the end")
  tab.click("Take the next job")
  for stage in ["Draw", "Load"] {
    tab.click(stage)
    expect tab.is_disabled("Undo")
  }
}

test "each stage undoes only its own changes, by Ctrl+Z or Cmd+Z too" {
  keys = each("ctrl+z", "meta+z")
  tab = open_tab("/")
  push_from(tab, [0, 90, 180, 270])
  tab.click("Draw")
  pin(tab, [(-2, -3), (2, -3), (-2, 4)])
  tab.click("Pin round the wrapper")
  tab.click("Load")
  expect tab.is_disabled("Undo")
  tab.type("Turn", "-90")
  expect outlook(tab) == "Certain"
  tab.click("Draw")
  tab.press(keys)
  expect pins(tab) == box[..3] and advice(tab).contains("leaves out 19 circled pegs")
  tab.click("Load")
  expect is_gripped_at(tab, 0.0, 0.5) and tab.value("Turn") == "-90" and outlook(tab) == "Certain"
  tab.press_in("Turn", keys)
  expect readings(tab) == "0° 0.0 0.0" and tab.is_disabled("Undo")
  tab.press(keys)
  tab.click("Draw")
  expect pins(tab) == box[..3]
}

test "Ctrl+Z does nothing while Help or the board is open" {
  (opener, closer) = each(("Help", "Got it"), ("Jobs", "Close"))
  tab = open_tab("/")
  draw_the_box(tab)
  tab.click("Pull all pins")
  tab.click(opener)
  tab.press("ctrl+z")
  tab.click(css("dialog h2"))
  tab.press("ctrl+z")
  tab.click(closer)
  expect pins(tab).is_empty()
  tab.click("Undo")
  tab.reload()
  expect pins(tab) == box and tab.is_disabled("Undo")
}

test "only Ctrl+Z undoes, even from a button that has just been disabled, but not on Measure" {
  tab = open_tab("/")
  draw_the_box(tab)
  tab.point_at(css(".yard"), 0.0, 0.0)  // This needs Chromium, whose focus is what's being tried.
  tab.click("Pull all pins")
  for keys in ["z", "ctrl+shift+z", "ctrl+y"] { tab.press(keys) }
  expect pins(tab).is_empty()
  tab.press("ctrl+z")
  expect pins(tab) == box
  tab.click("Measure")
  tab.press("ctrl+z")
  expect tab.count(css(".chalk")) == 4
  tab.click("Draw")
  expect pins(tab) == box
}

test "the rest of a drag that's undone halfway is a change of its own" {
  tab = open_tab("/")
  load_the_box(tab)
  tab.point_at(css(".deck"), 0.0, 0.0)
  tab.pointer_down()
  tab.point_at(css(".deck"), 0.0, 1.0)
  tab.press("ctrl+z")
  expect readings(tab) == "-90° 0.0 0.0"
  for right in [1.5, 2.0] { tab.point_at(css(".deck"), 0.0, right) }
  tab.pointer_up()
  expect readings(tab) == "-90° 0.0 2.0"
  tab.click("Undo")
  expect readings(tab) == "-90° 0.0 0.0"
}

test "each tab undoes its own changes, and Ctrl+Z with nothing to undo isn't play" {
  first = open_tab("/")
  first.click("Draw")
  second = open_tab("/")
  pin(first, [(0, 0), (1, 0)])
  second.press("ctrl+z")
  expect pins(open_tab("/")) == ["0,0", "1,0"]
  pin(second, [(3, 3)])
  first.press("ctrl+z")
  expect pins(open_tab("/")) == ["0,0"] and pins(second) == ["3,3"]
}

test "a press on a slider's track is one change with any drag that follows, even off the slider" {
  pointer = each(Pointer.all)
  tab = open_tab("/")
  tab.click("Load")
  drag(tab, pointer, "Turn", [thumb_at(tab, 90.0)])
  expect tab.value("Turn") == "90"
  drag(tab, pointer, "Turn", [thumb_at(tab, -90.0), thumb_at(tab, -135.0), (-30.0, -40.0)])
  expect tab.value("Turn") == "-180"
  tab.click("Undo")
  expect tab.value("Turn") == "90"
  tab.click("Undo")
  expect tab.value("Turn") == "0" and tab.is_disabled("Undo")
}

test "a finger that's interrupted has still made one change, and quick presses each undo one" {
  tab = open_tab("/")
  tab.click("Load")
  tab.type("Turn", "10")
  for forward in [1.0, 0.5] {
    tab.finger_down(css(".deck"), -3.0, 0.0)
    tab.finger_move(css(".deck"), forward - 3.0, 0.0)
    tab.cancel_touch()
  }

  expect readings(tab) == "10° 1.5 0.0"
  tab.double_click("Undo")
  expect readings(tab) == "10° 0.0 0.0"
}
