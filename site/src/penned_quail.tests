import test_tabs { css }
import ./page_helpers { open_after }
import ./sample_game { rotated_weeks }

test "on both sides of the hedge, no two hens breathe in step" with test_tabs {
  tab = open_after(rotated_weeks(1))
  for side in [".yard", ".hutches"] {
    for hen in 0..12 {
      expect tab.count(css("{side} .quail[style*='--offbeat: {-370 * hen}ms']")) == 1
    }
  }
}
