// A key that's held down is one press.
import test_tabs { BrowserTab, css, open_tab }

with test_tabs

fn hold(tab: BrowserTab, key: Str, repeats: Int) {
  tab.key_down(key)
  for _ in 0..repeats { tab.key_repeat(key) }
  tab.key_up(key)
}

test "holding Enter or Space on a peg puts its pin in, and is one change" {
  key = each("enter", "space")
  tab = open_tab("/")
  tab.click("Draw")
  tab.focus("Peg 0, 0")
  hold(tab, key, 3)
  expect tab.count(css(".pin")) == 1 and tab.count(css("#peg_0_0 .pin")) == 1
  tab.click("Undo")
  expect tab.count(css(".pin")) == 0 and tab.is_disabled("Undo")
}
