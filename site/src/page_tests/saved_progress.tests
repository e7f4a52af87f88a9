// Progress is the stars and the number of the job in hand, which are saved apart from the work.
import test_tabs { css, open_tab }
import ./player { choose_job, draw_and_load, drive_off, job_button, open_with }
import ./screen { figures }
import ./shed { load_the_box, shed }

with test_tabs

const last_job = Int.max_value()

test "a delivery of the last job that there can be brings in no other" {
  tab = open_with(
    progress: "\{\"deliveries\":[\{\"job\":{last_job},\"stars\":1},\{\"job\":6,\"stars\":2}]}"
  )
  tab.click("Jobs")
  expect tab.count(css(".job")) == 7 and tab.count(css(".lit")) == 2
}

test "the last job that there can be has no next one to take" {
  tab = open_with(progress: "\{\"current\":{last_job}}")
  draw_and_load(tab, [(-4, 3), (-2, -3), (0, 0), (0, 3), (-2, 6), (-3, 5)])
  tab.type("Turn", "90")
  drive_off(tab)
  expect tab.texts(css(".panel button")) == ["Do this one again"]
}

test "stars that no trip could have earned are ignored, and real ones can still be won" {
  tab = open_with(
    progress: `{"deliveries":[{"job":1,"stars":4},{"job":6,"stars":0},{"job":7,"stars":99}]}`
  )
  tab.click("Jobs")
  expect tab.count(css(".job")) == 6 and tab.count(css(".lit")) == 0
  tab.click("Close")

  load_the_box(tab)
  drive_off(tab)
  tab.click("Jobs")
  expect tab.attribute(css(".job:first-child .stars"), "aria-label") == "2 stars"
}

test "progress that can't be read starts the player afresh, and is kept aside" {
  damaged = each(
    "",
    "[]",
    `{"current":2`,
    `{"current":0}`,
    `{"current":9223372036854775808}`,
    `{"deliveries":[{"job":-1,"stars":1}]}`,
    `{"deliveries":[{"job":1,"stars":-1}]}`,
  )
  tab = open_with(progress: damaged)
  expect tab.is_visible("Job 1: The Potting Shed, down Dogleg Lane")
  tab.click("Jobs")
  expect tab.count(css(".job")) == 6 and tab.count(css(".lit")) == 0
  tab.click(job_button(2))
  expect tab.stored(:local, "progress.unread") == damaged
}

test "the next job starts clean, and stars outlast a reload" {
  tab = open_tab("/")
  load_the_box(tab)
  drive_off(tab)
  tab.click("Take the next job")
  expect figures(tab) == ["0 of 13", "9", "0"] and tab.count(css(".chalk")) == 0
  draw_and_load(tab, [(0, 0), (6, 0), (0, 3)])
  expect tab.attribute(css(".load"), "points") == "-2,-1 4,-1 -2,2"

  tab.reload()
  expect tab.is_visible("Job 2: The Flatiron Bakery, down Pretzel Row")
  tab.click("Jobs")
  expect tab.count(css(".job")) == 6 and tab.count(css(".lit")) == 2
  expect tab.attribute(css(".job:first-child .stars"), "aria-label") == "2 stars"
}

test "a trip that's left early keeps its star, and a crash isn't held against a fresh start" {
  tab = open_tab("/")
  draw_and_load(tab, shed)
  drive_off(tab, button: "Drive off anyway")
  tab.click("Back up and reload")
  tab.type("Turn", "-90")
  tab.click("Drive off")
  tab.click("Jobs")
  tab.click("Start this job again")
  tab.click("Jobs")
  expect tab.count(css(".lit")) == 1
  tab.click("Close")

  load_the_box(tab)
  drive_off(tab)
  expect tab.count(css(".earned")) == 2
}

test "stars are saved as the trip sets off, and a crash saves none" {
  (turn, stars) = each(("-90", 2), ("0", 0))
  tab = open_tab("/")
  load_the_box(tab)
  tab.type("Turn", turn)
  tab.click(css(".panel > button"))
  tab.close()

  later = open_tab("/")
  later.click("Jobs")
  expect later.count(css(".lit")) == stars
}

test "two tabs share their stars, but each keeps to its own job" {
  (first, second) = (open_tab("/"), open_tab("/"))
  load_the_box(first)
  choose_job(second, 3)
  drive_off(first)
  second.click("Jobs")
  expect second.count(css(".job:first-child .lit")) == 2
  expect second.texts(css(".job[aria-current=true]")) == ["3. The Tin Chapel"]
}

test "progress from before jobs were kept opens with its stars, at the beginning of its job" {
  tab = open_with(progress: `{"current":3,"deliveries":[{"job":2,"stars":2}]}`)
  expect tab.is_visible("Job 3: The Tin Chapel, down Crozier Street")
  expect figures(tab)[0] == "0 of 17"
  tab.click("Jobs")
  expect tab.count(css(".job:nth-child(2) .lit")) == 2
}
