// A house has to be on the trailer. On job 14, one can be set down clean beyond the roadside.
import test_tabs { BrowserTab, css, wait }
import ./player { draw_and_load, drive_off, open_with, push_from }
import ./screen { advice, outlook }

with test_tabs

// The drawing is on the trailer, but it's far from the house.
fn load_beside_the_house() -> BrowserTab {
  tab = open_with(progress: `{"current":14}`)
  tab.set_frame_rate(4)
  draw_and_load(tab, [(1, -6), (2, -6), (4, -5)])
  tab.type("Turn", "-10")
  tab.type("Sideways", "2")
  tab
}

test "a house that's outside the white space isn't delivered, and the page says why" {
  tab = load_beside_the_house()
  drive_off(tab, button: "Drive off anyway")
  expect tab.texts(css(".earned")).is_empty()
  expect advice(tab).starts_with("The house was wholly outside the white space")
  expect not (tab.stored(:local, "progress") else "").contains("stars")
}

test "nor is it Certain once it's been found, until it's centered" {
  set_time_limit(2m)
  tab = load_beside_the_house()
  tab.click("Measure")
  push_from(tab, [0, 45, 72, 117, 162, 207, 225, 252])
  tab.click("Draw")
  tab.click("Pin the flags")
  tab.click("Load")
  expect outlook(tab) != "Certain" and not advice(tab).contains("clears")
  expect tab.texts(css(".forecast p, .advice, .panel > button")) == [
    "The house is wholly outside the white space, so it would be left behind. Center the load.",
    "Your drawing is wholly outside the white space.",
    "Drive off anyway",
  ]
  tab.click("Center the load")
  expect tab.value("Turn") == "-10" and outlook(tab) == "Certain"
  drive_off(tab)
  expect tab.count(css(".earned")) == 3
}

test "the trailer leaves without the house, which counts as a crash, even after a reload" {
  set_time_limit(2m)
  tab = load_beside_the_house()
  expect outlook(tab) == "Risky"
  tab.click("Drive off anyway")
  wait(10s)
  for _ in 0..2 {
    expect tab.is_visible("Left behind!") and advice(tab).ends_with("It wasn’t where you drew it.")
    expect tab.attribute(css(".cargo"), "transform") == "translate(0 0) rotate(0)"
    expect tab.attribute(css("g:has(> .bed)"), "transform") == "translate(7 0) rotate(0)"
    expect tab.count(css(".confetti, .burst")) == 0
    tab.reload()
  }

  tab.click("Back up and reload")
  tab.type("Sideways", "0")
  expect outlook(tab) == "Certain" and tab.is_disabled("Measure")
  drive_off(tab)
  expect tab.texts(css(".earned")) == ["Delivered in one piece"]
}

test "Load says so if just the drawing is outside the white space" {
  tab = load_beside_the_house()
  tab.click("Draw")
  tab.click("Pull all pins")
  draw_and_load(tab, [(0, 5), (1, 5), (0, 6)])
  expect outlook(tab) == "Risky" and tab.is_enabled("Drive off anyway")
  expect advice(tab).starts_with("Your drawing is wholly outside the white space. Your string")
}

test "a drawing that's left behind too isn't blamed, and the reloaded house earns one star" {
  set_time_limit(2m)
  tab = load_beside_the_house()
  expect tab.is_visible("Job 14: The Beekeeper’s Library, down Pretzel Row")
  tab.click("Draw")
  tab.click("Pull all pins")
  draw_and_load(tab, [(0, 5), (1, 5), (0, 6)])
  drive_off(tab, button: "Drive off anyway")
  expect tab.is_visible("Left behind!")
  expect advice(tab) == "The house was wholly outside the white space, so it wasn’t on the trailer."

  tab.click("Back up and reload")
  expect outlook(tab) == "Sure to crash"
  tab.click("Center the load")
  expect outlook(tab) == "Certain" and tab.value("Turn") == "-10"
  drive_off(tab)
  expect tab.texts(css(".panel p")) == [
    "The Beekeeper’s Library has arrived. You used 0 touches, and par is 9.",
    "After a crash, only the delivery counts.",
  ]
  expect tab.stored(:local, "progress") == `{"current":14,"deliveries":[{"job":14,"stars":1}]}`
}

test "a star that was saved for such a trip stays" {
  tab = load_beside_the_house()
  tab.click("Drive off anyway")
  won = `{"current":14,"deliveries":[{"job":13,"stars":1},{"job":14,"stars":3}]}`
  tab.store(:local, "progress", won)
  tab.reload()
  tab.click("Back up and reload")
  tab.click("Jobs")
  expect tab.attribute(css(".job[aria-current=true] .stars"), "aria-label") == "3 stars"
}
