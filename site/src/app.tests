import test_tabs { css, open_tab, role }
import ./page_helpers { figures, open_run }
import ./rules/twelve_stars { measured_with, slipped_offsets }

with test_tabs

test "the page opens on a full tour of the invented sky" {
  tab = open_tab("/")
  count = tab.count(css(".marker"))
  expect count > 45 and figures(tab)[0] == "{count}"
  expect tab.texts(css(".marker")) == List.filled_by(count, i => "{i + 1}")
}

test "every panel fits a phone" {
  tab = if each(false, true) { open_run(measured_with(slipped_offsets())) } else { open_tab("/") }
  tab.resize(390, 800)
  expect not tab.overflows_horizontally(css(".panel-tabs"))
  for panel in Panel.all {
    tab.click(role(:tab, panel.label))
    expect not tab.overflows_horizontally(css("html"))
    expect not tab.overflows_horizontally(css("aside"))
  }
}

test "random use never breaks the page" {
  set_time_limit(180s)  // Most of its sixty steps replan the whole example.
  open_tab("/").run_random_steps(60)
}
