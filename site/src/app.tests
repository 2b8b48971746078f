import test_tabs { css, open_tab }
import ./player { figures, go_to, manor_after_two_trips, open_house, solder }
import ./rules/houses { House }

with test_tabs

test "a first visit starts in the dark cottage" {
  tab = open_tab("/")
  expect tab.is_visible("The Cottage") and figures(tab) == ["0", "2", "0/6"]
  expect tab.count(css(".room")) == 6 and tab.count(css(".room.lit")) == 0
}

test "each house shows its own target, and the chosen one is remembered" {
  tab = open_house(:cottage)
  for (title, target) in [
    ("Townhouse", 2), ("Bakery", 3), ("Inn", 2), ("School", 3), ("Mill", 4), ("Manor", 2),
  ] {
    go_to(tab, title)
    expect figures(tab) == ["0", "{target}", "0/15"] and tab.count(css(".room")) == 15
  }

  tab.reload()
  expect tab.is_visible("The Manor")
}

test "pressing things at random breaks nothing" {
  set_time_limit(120s)
  open_house(each(House.cottage, House.inn, House.school)).run_random_steps(120)
}

test "a phone shows every house and every end, with the tools below them" {
  set_time_limit(120s)
  tab = open_house(each(House.cottage, House.school))
  tab.resize(390, 780)
  expect not tab.overflows_horizontally(css("html"))
    and not tab.overflows_horizontally(css(".street"))
  toolbox = tab.bounding_box(css(".toolbox"))
  expect toolbox.y + toolbox.height <= 780.0
  for end in tab.bounding_boxes(css(".wire-end")) {
    expect end.width >= 24.0 and not end.overlaps(toolbox)
  }
}

test "on a phone, each end has 24 px to press, in line with its marks and its tag" {
  set_time_limit(120s)
  tab = manor_after_two_trips()
  tab.click("Tags")
  for width in [375, 390, 412, 448] {
    tab.resize(width, 800)
    expect not tab.overflows_horizontally(css("html"))
      and not tab.overflows_horizontally(css(".mark"))
    for floor in ["attic", "cellar"] {
      ends = tab.bounding_boxes(css(".{floor} .wire-end"))
      expect ends.all(end => end.width >= 24.0 and 0.0 <= end.x <= F64(width) - end.width)
      for place in 1..15 {
        expect ends[place - 1].x + ends[place - 1].width <= ends[place].x
      }

      labels = tab.bounding_boxes(css(".{floor} :is(.mark, .tag)"))
      expect labels.size == 3 * 15
      for index, label in labels {
        end = ends[index % 15]
        expect (label.x + label.width / 2.0 - end.x - end.width / 2.0).abs() < 0.5
      }
    }

    // The wires and the tags' threads are drawn across the same row.
    row = tab.bounding_boxes(css(".cells"))[0]
    for drawing in tab.bounding_boxes(css(".bundles > svg, .rooms > svg")) {
      expect drawing.x == row.x and drawing.width == row.width
    }
  }
}

test "in a small window, the end that has the focus isn't hidden behind the tools" {
  set_time_limit(120s)
  tab = open_house(:mill)
  tab.resize(360, 600)
  tab.press_in("Iron", "shift+tab")
  tab.press("shift+tab")
  expect tab.is_focused("End 15")
  expect not tab.bounding_box("End 15").overlaps(tab.bounding_box(css(".toolbox")))
}

test "each control in the house is in sight when Tab reaches it, in a window of any shape" {
  set_time_limit(120s)
  (width, height) = each((360, 600), (640, 400), (900, 740), (1280, 600))
  tab = open_house(:cottage)
  solder(tab, ["1 6"])
  tab.click("Tags")
  tab.resize(width, height)

  // After the panel come twelve ends and a knot.
  tab.press_in("How to play", "tab")
  for _ in 0..13 {
    tab.press("tab")
    control = tab.bounding_box(css(".scene :focus"))
    expect 0.0 <= control.y + control.height / 2.0 <= F64(height)
    expect not control.overlaps(tab.bounding_box(css(".toolbox")))
  }
}
