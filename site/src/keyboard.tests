import test_tabs { css }
import ./page_helpers { open_real_sky }

with test_tabs

test "a held key measures one star, and the keys can undo and redo that" {
  tab = open_real_sky()
  tab.key_down("m")
  tab.key_repeat("m")
  tab.key_up("m")
  expect tab.count(css(".marker.measured")) == 1
  tab.press("ctrl+z")
  expect tab.count(css(".marker.measured")) == 0
  tab.press("ctrl+shift+z")
  expect tab.count(css(".marker.measured")) == 1
}

test "keys choose a tool and start the preview, but do nothing behind the help" {
  tab = open_real_sky()
  tab.click("Help")
  tab.press("m")
  tab.click("Close")
  expect tab.is_disabled("Undo")
  tab.press("c")
  expect tab.is_visible("Drag over the sky to paint cloud.")
  tab.press("k")
  expect tab.is_visible("Pause")
}
