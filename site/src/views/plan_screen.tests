import test_tabs { css, role, wait }
import ../rules/sketches
import ./pages { open_job }

with test_tabs

test "a large job can be regrouped, played and printed" {
  set_time_limit(120s)
  tab = open_job(sketches.large_job())
  expect tab.count(css(".lane .cut")) == 720
  tab.click("Swap Tool and Position")
  expect tab.texts(css("#run-time dd"))[1] == "9:54:00 of it cutting"
  tab.click("Play")
  wait(2s)
  expect tab.is_visible("Pause")
  tab.click("One part fewer")
  expect tab.count(css(".lane .cut")) == 660
  tab.click(role(:tab, "Setup sheet"))
  expect tab.count(css(".steps .tick-box")) == 660
}
