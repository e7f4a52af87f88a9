import test_tabs { css, open_tab }
import ./player { choose_job, draw_and_load, drive_off, figures, load_the_box, push_from, shed }

with test_tabs

test "the next job starts clean, and stars outlast a reload" {
  tab = open_tab("/")
  load_the_box(tab)
  drive_off(tab)
  tab.click("Take the next job")
  expect figures(tab) == ["0 of 13", "9", "0"] and tab.count(css(".chalk")) == 0
  draw_and_load(tab, [(0, 0), (6, 0), (0, 3)])
  expect tab.attribute(css(".load"), "points") == "-2,-1 4,-1 -2,2"

  tab.reload()
  expect tab.is_visible("Job 2: The Flatiron Bakery, down Pretzel Row")
  tab.click("Jobs")
  expect tab.count(css(".job")) == 6 and tab.count(css(".lit")) == 2
  expect tab.attribute(css(".job:first-child .stars"), "aria-label") == "2 stars"
}

type Way = from_the_board | after_a_delivery | after_a_reload

// The second house has corners at (-4, 4), (0, -4) and (4, 0).
test "however a job is started, its own house is measured and moved" {
  set_time_limit(2m)
  way = each(Way.from_the_board, Way.after_a_delivery, Way.after_a_reload)
  tab = open_tab("/")
  if way == :after_a_delivery {
    draw_and_load(tab, shed)
    tab.type("Turn", "-90")
    drive_off(tab)
    tab.click("Take the next job")
  } else {
    choose_job(tab, 2)
    if way == :after_a_reload { tab.reload() }
  }

  push_from(tab, [90, 0, 45])
  for (degrees, distance) in [(0, "4"), (-90, "4"), (-45, "2.828")] {
    expect tab.attribute(css(".chalk[transform='rotate({degrees})']"), "d") == "M{distance} -8v16"
  }

  draw_and_load(tab, [(-4, 4), (0, -4), (4, 0)])
  for (slider, amount) in [("Turn", "63"), ("Forward", "0.9"), ("Sideways", "-0.9")] {
    tab.type(slider, amount)
  }

  drive_off(tab)
  expect tab.attribute(css(".house"), "points") == "-4.48,-2.648 4.464,-2.716 2.716,2.664"
  expect tab.is_visible("The Flatiron Bakery has arrived. You used 3 touches, and par is 9.")
  tab.click("Jobs")
  expect tab.count(css(".job:nth-child(2) .lit")) == 1
}

test "a trip that's left early keeps its star, and a crash isn't held against a fresh start" {
  tab = open_tab("/")
  draw_and_load(tab, shed)
  drive_off(tab, button: "Drive off anyway")
  tab.click("Back up and reload")
  tab.type("Turn", "-90")
  tab.click("Drive off")
  tab.click("Jobs")
  tab.click("Start this job again")
  tab.click("Jobs")
  expect tab.count(css(".lit")) == 1
  tab.click("Close")

  load_the_box(tab)
  drive_off(tab)
  expect tab.count(css(".earned")) == 2
}

test "stars are saved as the trip sets off, and a crash saves none" {
  (turn, stars) = each(("-90", 2), ("0", 0))
  tab = open_tab("/")
  load_the_box(tab)
  tab.type("Turn", turn)
  tab.click(css(".panel > button"))
  tab.close()

  later = open_tab("/")
  later.click("Jobs")
  expect later.count(css(".lit")) == stars
}

test "two tabs share their stars, but each keeps to its own job" {
  (first, second) = (open_tab("/"), open_tab("/"))
  load_the_box(first)
  choose_job(second, 3)
  drive_off(first)
  second.click("Jobs")
  expect second.count(css(".job:first-child .lit")) == 2
  expect second.texts(css(".job[aria-current=true]")) == ["3. The Tin Chapel"]
}

test "clicking about at random breaks nothing" {
  set_time_limit(2m)
  tab = open_tab("/")
  draw_and_load(tab, shed)
  tab.run_random_steps(60)
}

test "the help's pictures prove a corner at the third touch, and not before" {
  tab = open_tab("/")
  tab.click("Help")
  expect tab.count(css("figure .proved")) == 1 and tab.count(css("figure:last-child .proved")) == 1
  expect tab.has_text(css("dialog"), "A lucky guess doesn’t earn the star for par.")
  expect tab.has_text(css("dialog"), "or set off with a forecast of Certain")
  expect tab.texts(css("dialog strong")) == ["Certain:", "Sure to crash:", "Risky:"]
  tab.click("Got it")
  expect tab.count(css("figure")) == 0
}

test "on a small phone, each stage fits and starts with its picture in view" {
  tab = open_tab("/")
  tab.resize(360, 600)
  tab.click("Draw the footprint")
  expect tab.bounding_box(css(".scene")).y > 0.0 and not tab.overflows_horizontally(css("html"))
  draw_and_load(tab, shed)
  expect tab.bounding_box(css(".scene")).y > 0.0 and not tab.overflows_horizontally(css("html"))
}

test "on a small phone, the help opens at its beginning" {
  tab = open_tab("/")
  tab.resize(360, 600)
  tab.click("Help")
  expect tab.bounding_box(css("dialog h2")).y > 0.0 and tab.bounding_box("Got it").y < 600.0
}
