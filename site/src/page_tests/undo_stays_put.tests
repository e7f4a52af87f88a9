// Undo is pressed again and again, so it has to stay where it is.
import test_tabs { BrowserTab, css, wait }
import ./player {
  Pointer, draw_and_load, open_on_screen, pin, press_at, push_from, scroll_to_bottom,
}
import ./screen { middle_of, outlook, readings }
import ./shed { load_the_box }

with test_tabs

test "at the bottom of the page, each press on the same spot undoes one more change" {
  set_time_limit(2m)
  (pointer, width, height) = each(
    (Pointer.finger, 390, 844),
    (Pointer.finger, 390, 664),
    (Pointer.finger, 360, 640),
    (Pointer.mouse, 1366, 650),
  )
  tab = open_on_screen(pointer, width, height)
  load_the_box(tab, turn: 0)
  for (slider, amount) in [("Turn", "-90"), ("Forward", "0.5"), ("Sideways", "0.3")] {
    tab.type(slider, amount)
  }

  tab.click("Draw")
  pin(tab, [(2, 4)])
  tab.click("Load")
  tab.click("Center the load")
  expect outlook(tab) == "Risky"
  scroll_to_bottom(tab, height)
  spot = middle_of(tab, "Undo")
  for expected in [
    "-90° 0.5 0.3 Certain",
    "-90° 0.5 0.0 Certain",
    "-90° 0.0 0.0 Certain",
    "0° 0.0 0.0 Risky",
  ] {
    wait(1s)
    press_at(tab, pointer, spot)
    expect "{readings(tab)} {outlook(tab)}" == expected
  }
}

// Where Undo is on the page, and how long the page is, at each of these widths. If neither changes,
// then Undo stays put however the page is scrolled.
fn layouts(tab: BrowserTab) -> List<Text> {
  [280, 320, 344, 360, 390, 430, 600, 820, 1280].map(width => {
    tab.resize(width, 600)
    (page, undo) = (tab.bounding_box(css(".app")), tab.bounding_box("Undo"))
    "{width}: {(undo.x - page.x).round()}, {(undo.y - page.y).round()} of {page.height.round()}"
  })
}

test "whatever Draw and Load say, Undo keeps its place and the page its length" {
  set_time_limit(3m)
  stage = each("Draw", "Load")
  tab = open_on_screen(:mouse, 1280, 600)
  tab.click(stage)
  first = layouts(tab)
  var said = Set<Text>()

  // Each makes some pushes, pins some pegs and turns the load.
  moves: List<(List<Int>, List<(Int, Int)>, Text)> = [
    ([], [(0, 0), (1, 0), (0, 1)], "0"),
    ([], [(-2, -3), (-2, 4)], "0"),
    ([0, 270, 315], [], "0"),
    ([90, 180], [], "-90"),
    ([], [(2, -3), (2, 4)], "-100"),
    ([18, 27, 34, 56, 63, 72, 288, 297], [], "-100"),
  ]
  for (bearings, pegs, turn) in moves {
    tab.click("Measure")
    push_from(tab, bearings)
    draw_and_load(tab, pegs)
    tab.type("Turn", turn)
    tab.click(stage)
    said.add(tab.texts(css("[role=status]")).join(" "))
    expect layouts(tab) == first
  }

  expect said.size >= 5
}

test "that goes for a load that's outside the white space too" {
  set_time_limit(2m)
  tab = open_on_screen(:mouse, 1280, 600)
  tab.store(:local, "progress", `{"current":14}`)
  tab.store(
    :local,
    "job",
    `{"job":14,"bearings":[0,45,72,117,162,207,225,252],"pins":[],"grip":{"x":2,"y":-6},"placement":{"degrees":-10,"forward":0,"right":2},"stage":"load","has_seen_house":false}`,
  )
  tab.reload()
  expect tab.has_text(css(".forecast"), "left behind")
  outside = layouts(tab)
  tab.click("Center the load")
  expect outlook(tab) == "Certain" and layouts(tab) == outside
}
