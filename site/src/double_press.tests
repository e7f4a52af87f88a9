// Touches are scarce, so only a press that's meant for the yard may spend one.
import test_tabs { css, open_tab }
import ./player { figures }

with test_tabs

test "a double click on a job starts it with no touch spent" {
  tab = open_tab("/")
  tab.click("Jobs")
  tab.double_click(css(".job:nth-child(3)"))
  expect figures(tab)[0] == "0 of 17"
}
