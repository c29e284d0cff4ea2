import test_tabs
import ./helpers/player { open_game }

with test_tabs

test "random use doesn't break the page" {
  set_time_limit(120s)
  open_game("/?race={each(1, 9)}").run_random_steps(60)
}
