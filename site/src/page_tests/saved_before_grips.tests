// Jobs that were saved before the crane kept its grip still open.
import test_tabs { css }
import ./player { draw_and_load, open_with }
import ./screen { advice, expect_no_street, is_gripped_at, marked, outlook, readings }

with test_tabs

// The box with a pin knocked out, as the page saved it before it had a grip to keep.
const gripless = `{"job":1,"bearings":[0,90,180,270,135],"pins":[{"x":-2,"y":-3},{"x":2,"y":-3},{"x":-2,"y":4}],"placement":{"degrees":-100,"forward":0,"right":0},"stage":"load","has_seen_house":false}`

test "a job that was saved on Load without a grip has its load just where it was" {
  tab = open_with(job: gripless)
  expect tab.attribute(css(".load"), "points") == "-2.066,1.718 -2.761,-2.221 4.827,0.503"
  expect outlook(tab) == "Risky" and marked(tab) == ["2,-3 2,0", "2,0 -2,4"]
  expect advice(tab).contains("leaves out 9 pegs")
  tab.click("Drive off")
  expect is_gripped_at(tab, -2.0 / 3.0, -2.0 / 3.0)
  tab.click("Skip to the end")
  expect advice(tab).starts_with("The house hit a shop.")
}

test "one that was saved on Measure or Draw has no grip until Load opens" {
  tab = open_with(job: gripless.replace(`"load"`, each(`"measure"`, `"draw"`)))
  tab.click("Measure")
  expect_no_street(tab)
  draw_and_load(tab, [(2, 0)])
  expect is_gripped_at(tab, 0.0, -0.5) and readings(tab) == "-100° 0.0 0.0"
}

test "one that was saved on Move ends as it did, and the board agrees with its stars" {
  (right, ending, stars) = each(("0", "Crunch!", 0), ("0.6", "Home and dry", 2))
  progress: Str? = if stars > 0 { `{"deliveries":[{"job":1,"stars":1}]}` } else { none }
  placed = gripless.replace(`"right":0`, "\"right\":{right}")
  tab = open_with(job: placed.replace(`"load"`, `"move"`), progress: progress)
  expect tab.is_visible(ending) and tab.count(css(".earned")) == stars
  tab.click("Jobs")
  expect tab.count(css(".lit")) == stars
}
