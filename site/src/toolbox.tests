// The toolbox holds all of its buttons and words, in a window as narrow as 305 px, and hides no
// more of the house than it has to.
import test_tabs { BrowserTab, css, role }
import ./player { go_to, light_cottage, open_house, press_ends, solder, start_watching }

with test_tabs

fn expect_fit(tab: BrowserTab) {
  expect not tab.overflows_horizontally(css("html, .toolbox, .toolbox :is(button, p)"))
  frame = tab.bounding_box(css(".toolbox"))
  window = tab.bounding_box(css("html"))
  expect 0.0 <= frame.x and frame.x + frame.width <= window.width
  for part in tab.bounding_boxes(css(".toolbox :is(button, p)")) {
    expect frame.x < part.x and part.x + part.width < frame.x + frame.width
    expect frame.y < part.y and part.y + part.height < frame.y + frame.height
  }
}

test "at 305 px, the buttons for picked ends and for tags are inside the toolbox" {
  set_time_limit(120s)
  tab = open_house(:manor)
  tab.resize(305, 800)
  solder(tab, ["1 2"])
  press_ends(tab, "2 3")
  expect tab.texts(css(".toolbox button")).join("|")
    == "Iron|Buzzer|Tags|Undo|Solder|Snip these|Let go"
  expect_fit(tab)

  tab.click("Tags")
  press_ends(tab, "1 G 1")
  expect tab.is_visible("Remove tag") and tab.is_visible("Switch on")
  expect_fit(tab)
}

test "whatever the toolbox holds is whole and inside it, from 305 px up" {
  set_time_limit(120s)
  tab = open_house(:manor)
  tab.set_storage_full(true)
  solder(tab, ["1 2 3 10 11 12"])
  match each("stairs", "picked", "reading", "tags", "playback", "verdict") {
    "picked" => press_ends(tab, "2 3")
    "reading" => {
      tab.click("Buzzer")
      press_ends(tab, "1")
    }
    "tags" => {
      tab.click("Tags")
      press_ends(tab, "1 G 1")
    }
    "playback" => {
      start_watching(tab)
      tab.click("Pause")
    }
    "verdict" => {
      go_to(tab, "Cottage")
      light_cottage(tab)
    }
    else => {}
  }

  for width in [305, 320, 331, 345, 360, 390, 959, 960] {
    tab.resize(width, 800)
    expect_fit(tab)
  }
}

test "on a phone, Undo is in sight with all the other buttons, and none is cut off" {
  set_time_limit(120s)
  tab = open_house(:manor)
  tab.resize(390, 800)
  solder(tab, ["1 2"])
  press_ends(tab, "2 3")
  expect not tab.overflows_horizontally(css("html"))
  toolbox = tab.bounding_box(css(".toolbox"))
  expect toolbox.x >= 0.0 and toolbox.x + toolbox.width <= 390.0
  for label in ["Iron", "Buzzer", "Tags", "Undo", "Solder", "Snip these", "Let go"] {
    button = tab.bounding_box(label)
    expect toolbox.x <= button.x and button.x + button.width <= toolbox.x + toolbox.width
    expect 0.0 <= button.y and button.y + button.height <= 800.0
    expect not tab.overflows_horizontally(label)
  }
}

test "the toolbox hides no more of the house with the warning than without it" {
  set_time_limit(120s)
  tab = open_house(:manor)
  tab.resize(each(305, 390), 600)
  before = tab.bounding_box(css(".toolbox"))
  tab.set_storage_full(true)
  solder(tab, ["1 2"])
  expect tab.texts(role(:alert)).has("Your progress isn't being saved.")
  expect tab.bounding_box(css(".toolbox")).y >= before.y
}
