import test_tabs { css, open_blank_tab, open_tab, role, wait }
import ./page_helpers { card_says, card_title, figures, fill_in, open_run, type_offset, use_list }
import ./results_helpers { fit_summary, record_rows }
import ./rules/twelve_stars { measured_with, slipped_offsets }

with test_tabs

test "the page opens on a full tour of the invented sky" {
  tab = open_tab("/")
  count = tab.count(css(".marker"))
  expect count > 45 and figures(tab)[0] == "{count}"
  expect tab.texts(css(".marker")) == List.filled_by(count, i => "{i + 1}")
}

test "README.md's example runs as it's shown, from another night than its own" {
  tab = open_blank_tab()
  wait(48h)
  tab.visit("/")
  tab.click("Site and time")
  fill_in(tab, "Date", "2027-03-02")
  tab.click(role(:tab, "Stars"))
  use_list(
    tab,
    "Sirius, 06:45:09, -16:42:58, -1.5\nCanopus, 95.988, -52.696\nProcyon, 114.825, 5.225",
  )
  expect tab.texts(css(".next hgroup > *")) == [
    "Canopus Next, 1 of 3",
    "03:00:21 UTC · azimuth 219.8° · altitude 54.5°",
    "Wind the cable to -140.2°.",
  ]

  type_offset(tab, "29", "-28")
  for (star, arrival) in [("Sirius", "03:01:50"), ("Procyon", "03:03:07")] {
    tab.click(role(:button, "Measured"))
    expect card_says(tab, star, arrival)
  }

  tab.click(role(:button, "Measured"))
  tab.click(role(:tab, "Results"))
  expect card_title(tab) == "3 stars measured" and record_rows(tab)[0] == "1 Canopus 29.0 -28.0"
  expect fit_summary(tab) == "9 more offsets are needed for a fit."
}

test "every panel fits a phone" {
  tab = if each(false, true) { open_run(measured_with(slipped_offsets())) } else { open_tab("/") }
  tab.resize(390, 800)
  expect not tab.overflows_horizontally(css(".panel-tabs"))
  for panel in Panel.all {
    tab.click(role(:tab, panel.label))
    expect not tab.overflows_horizontally(css("html"))
    expect not tab.overflows_horizontally(css("aside"))
  }
}

test "random use never breaks the page" {
  set_time_limit(180s)  // Most of its sixty steps replan the whole example.
  open_tab("/").run_random_steps(60)
}
