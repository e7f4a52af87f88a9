// What the page makes of saved progress that it didn't write itself.
import test_tabs { css }
import ./player { draw_and_load, drive_off, job_button, load_the_box, open_with }

with test_tabs

const last_job = Int.max_value()

test "a delivery of the last job that there can be brings in no other" {
  tab = open_with(
    progress: "\{\"deliveries\":[\{\"job\":{last_job},\"stars\":1},\{\"job\":6,\"stars\":2}]}"
  )
  tab.click("Jobs")
  expect tab.count(css(".job")) == 7 and tab.count(css(".lit")) == 2
}

test "the last job that there can be has no next one to take" {
  tab = open_with(progress: "\{\"current\":{last_job}}")
  draw_and_load(tab, [(-4, 3), (-2, -3), (0, 0), (0, 3), (-2, 6), (-3, 5)])
  tab.type("Turn", "90")
  drive_off(tab)
  expect tab.texts(css(".panel button")) == ["Do this one again"]
}

test "stars that no trip could have earned are ignored, and real ones can still be won" {
  tab = open_with(
    progress: `{"deliveries":[{"job":1,"stars":4},{"job":6,"stars":0},{"job":7,"stars":99}]}`
  )
  tab.click("Jobs")
  expect tab.count(css(".job")) == 6 and tab.count(css(".lit")) == 0
  tab.click("Close")

  load_the_box(tab)
  drive_off(tab)
  tab.click("Jobs")
  expect tab.attribute(css(".job:first-child .stars"), "aria-label") == "2 stars"
}

test "progress that can't be read starts the player afresh, and is kept aside" {
  damaged = each(
    "",
    "[]",
    `{"current":2`,
    `{"current":0}`,
    `{"current":9223372036854775808}`,
    `{"deliveries":[{"job":-1,"stars":1}]}`,
    `{"deliveries":[{"job":1,"stars":-1}]}`,
  )
  tab = open_with(progress: damaged)
  expect tab.is_visible("Job 1: The Potting Shed, down Dogleg Lane")
  tab.click("Jobs")
  expect tab.count(css(".job")) == 6 and tab.count(css(".lit")) == 0
  tab.click(job_button(2))
  expect tab.stored(:local, "progress.unread") == damaged
}
