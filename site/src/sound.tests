// The sound's switch.
import test_tabs { css, wait }
import ./player { climb, open_house, press_ends, solder }

with test_tabs

test "the sound can be turned on, which is remembered, and the buzzer works with it" {
  set_time_limit(120s)
  tab = open_house(:cottage)
  tab.click("Turn sound on")
  tab.reload()
  solder(tab, ["2 3"])
  climb(tab)
  press_ends(tab, "B")
  wait(1s)
  expect tab.is_visible("Turn sound off") and tab.texts(css(".buzzing")) == ["C"]
}

test "a switch that can't be saved has a notice of its own, and the toolbox doesn't warn" {
  notice = "Your changes couldn't be saved on this device."
  tab = open_house(:cottage)
  tab.set_storage_full(true)
  tab.click("Turn sound on")
  expect tab.is_visible("Turn sound off") and tab.is_visible(notice)
  expect not tab.has_text(css(".toolbox"), "saved")
  tab.click("Dismiss")
  expect not tab.has_text(css("body"), "saved")
}
