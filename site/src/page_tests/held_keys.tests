// A key that's held down is one press.
import test_tabs { BrowserTab, css, open_tab }

with test_tabs

fn hold(tab: BrowserTab, key: Str, repeats: Int) {
  tab.key_down(key)
  for _ in 0..repeats { tab.key_repeat(key) }
  tab.key_up(key)
}

test "holding Enter or Space on a peg puts its pin in, and is one change" {
  key = each("enter", "space")
  tab = open_tab("/")
  tab.click("Draw")
  tab.focus("Peg 0, 0")
  hold(tab, key, 3)
  expect tab.count(css(".pin")) == 1 and tab.count(css("#peg_0_0 .pin")) == 1
  tab.click("Undo")
  expect tab.count(css(".pin")) == 0 and tab.is_disabled("Undo")
}

fn state_of(tab: BrowserTab) -> (Text, Text?) { (tab.screen(), tab.stored(:local, "job")) }

test "on any control, a held key's repeats add nothing, even if the mouse moves meanwhile" {
  set_time_limit(2m)
  (stage, controls) = each(
    ("Measure", [css(".yard"), "Aim clockwise", "Aim between the notches"]),
    ("Draw", [css("#peg_0_0"), css("#peg_1_0"), "Undo"]),
    ("Load", ["Turn", "Center the load", "Measure"]),
  )
  key = each("enter", "space")
  tab = open_tab("/")
  tab.set_frame_rate(4)
  tab.click(stage)
  for control in controls {
    tab.focus(control)
    tab.key_down(key)
    for (x, y) in [(4.0, 0.0), (0.0, 4.0), (-4.0, 0.0)] {
      tab.point_at(css(".yard, .deck"), x, y)
      before = state_of(tab)
      tab.key_repeat(key)
      expect state_of(tab) == before
    }

    tab.key_up(key)
  }
}
