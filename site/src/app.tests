import test_tabs { wait }
import ./helpers { open_fort, settle, shuffling, status }

with test_tabs

test "the blankets spread out before they're called settled" {
  tab = open_fort(is_animated: true)
  wait(750ms)
  expect status(tab) == shuffling
  settle(tab)
}
