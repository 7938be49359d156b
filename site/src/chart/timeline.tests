import test_tabs { css, wait }
import ../page_helpers { open_real_sky }

with test_tabs

test "the slider shows what the telescope will be doing, and measures nothing" {
  tab = open_real_sky()

  // After ten seconds it has turned 20° and sunk to 70°, which is 20° from the chart's center.
  tab.type("Preview time", "10")
  expect tab.texts(css(".moment > *")) == ["03:00:10 UTC", "Slewing to Sirius", "Cable 20.0°"]
  expect tab.attribute(css(".reticle"), "transform") == "translate(-6.8 -18.8)"
  tab.type("Preview time", "216")
  expect tab.texts(css(".moment > *")) == ["03:03:36 UTC", "Measuring Achernar", "Cable 218.5°"]
  tab.type("Preview time", "1800")
  expect tab.texts(css(".moment > *")) == ["03:30:00 UTC", "Waiting for Regulus", "Cable 62.2°"]
  expect tab.is_disabled("Undo")
}

test "the graph follows the cable, and measuring brings the preview back to the present" {
  tab = open_real_sky()
  expect (tab.attribute(css(".ahead"), "d") else "").starts_with(
    "M0.00 0.00L34.00 -55.99L79.00 -55.67L137.00 -160.90"
  )
  tab.type("Preview time", "1800")
  tab.click("Measured")
  expect tab.value("Preview time") == "79"
  expect tab.attribute(css(".done"), "d") == "M34.00 -55.99L79.00 -55.67"
  tab.type("Preview time", "5")
  expect tab.value("Preview time") == "79"
}

test "the preview plays a minute each second, stops at the end and can play again" {
  tab = open_real_sky()
  tab.set_frame_rate(10)
  tab.type("Preview time", "3480")
  tab.click(css(".play"))
  wait(1500ms)
  expect tab.is_visible("Pause")
  wait(1s)
  expect tab.value("Preview time") == "3600" and not tab.is_visible("Pause")
  tab.click(css(".play"))
  expect tab.is_visible("Slewing to Sirius")
}
