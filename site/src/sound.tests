import test_tabs
import ./helpers { open_court }

test "muting is remembered" with test_tabs {
  tab = open_court()
  expect tab.attribute("Mute", "aria-pressed") == some("false")
  tab.click("Mute")
  tab.reload()
  expect tab.attribute("Mute", "aria-pressed") == some("true")
}
