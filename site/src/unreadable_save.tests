// A player whose save can't be read is told so.
import test_tabs { css, open_tab, wait }
import ./player {
  climb, figures, go_to, knots, open_house, open_saved_text, press_ends, readout, save_key,
  saved_text, solder, start_over, start_watching,
}

with test_tabs

const notice = "Your saved game couldn't be read, so a new one has begun."
const cut_off = `{"first_seed":0,"house":"inn","bests":[["cottage",{"climbs":2,"tar`

test "a save that was cut off is left alone, with a notice, until the first move" {
  tab = open_saved_text(cut_off)
  expect tab.is_visible("The Cottage") and figures(tab) == ["0", "2", "0/6"]
  expect tab.is_visible(notice)
  wait(1m)
  expect tab.is_visible(notice) and saved_text(tab) == cut_off
  tab.reload()
  expect tab.is_visible(notice)

  solder(tab, ["2 3"])
  expect not tab.is_visible(notice) and tab.stored(:local, "cellar-to-attic.unread") == cut_off
  tab.reload()
  expect knots(tab, "cellar") == ["Snip 2 and 3"] and not tab.is_visible(notice)
}

test "a first visit has no notice" { expect not open_tab("/").is_visible(notice) }

const whole = cut_off + `get":2}]],"attempts":[["inn",{"seed":7,"moves":["climb"]}]]}`

test "however a save is damaged, the player either has their game or is told" {
  set_time_limit(120s)
  var saves = List.filled_by(whole.size + 1, size => "{whole.first_bytes(size)}")
  saves.extend(["null", "[]", `{}`])
  for (part, damaged) in [("inn", "pub"), ("7", "200"), (`"climb"`, `"jump"`), (":2", ":-2")] {
    saves.push(whole.replace(part, damaged))
  }

  saved = each(saves)
  tab = open_saved_text(saved)
  has_game = tab.is_visible("The Inn") and figures(tab)[0] == "1"
  expect has_game == (saved == whole) and tab.is_visible(notice) == not has_game
  expect saved_text(tab) == saved
}

test "a tab that never read the saved game says so, even if it only finds out as it saves" {
  tab = open_tab("/")
  tab.click("Turn sound off")
  step = each("hear", "move", "visit", "start over")
  tab.store(:local, save_key, cut_off, is_heard: step == "hear")
  match step {
    "move" => climb(tab)
    "visit" => go_to(tab, "Mill")
    "start over" => start_over(tab)
    else => {}
  }

  expect tab.is_visible(notice)
}

test "a tab that still has the game plays on with it, and doesn't say that a new one has begun" {
  tab = open_house(:inn)
  climb(tab)
  tab.store(:local, save_key, cut_off, is_heard: each(true, false))
  expect not tab.is_visible(notice)
  climb(tab)
  expect figures(tab) == ["2", "2", "0/15"] and not tab.is_visible(notice)
}

test "the notice stays through all but a dismissal, a move or a change of house" {
  tab = open_saved_text(cut_off)
  tab.set_storage_full(each(false, true))
  press_ends(tab, "1 2")
  if each(false, true) { start_over(tab) }
  tab.click("Buzzer")
  expect tab.is_visible(notice)
  match each("dismiss", "buzz", "Mill") {
    "dismiss" => tab.click("Dismiss the notice")
    "buzz" => press_ends(tab, "1")
    house => go_to(tab, house)
  }

  expect not tab.is_visible(notice)
}

test "a move in one tab doesn't take the notice from another, where it may not have been read" {
  tab = open_saved_text(cut_off)
  other = open_tab("/")
  solder(other, ["2 3"])
  expect knots(tab, "cellar") == ["Snip 2 and 3"]
  expect tab.is_visible(notice) and not other.is_visible(notice)
}

test "the notice outlasts the electrician and another tab's solder, and goes with an undo here" {
  tab = open_saved_text(cut_off)
  start_watching(tab)
  tab.click("Done")
  expect tab.is_visible(notice)
  other = open_tab("/")
  solder(other, ["2 3"])
  expect knots(tab, "cellar") == ["Snip 2 and 3"] and tab.is_visible(notice)

  tab.click("Undo")
  expect readout(tab) == "Undid soldering 2 and 3." and not tab.is_visible(notice)
  expect knots(tab, "cellar").is_empty() and knots(other, "cellar").is_empty()
}

test "dismissing the notice leaves the stored text alone" {
  tab = open_saved_text(cut_off)
  tab.click("Dismiss the notice")
  expect saved_text(tab) == cut_off
}

test "the notice stays in sight in a small window, however far it's scrolled" {
  set_time_limit(120s)
  tab = open_saved_text(cut_off)
  tab.resize(390, 600)
  expect not tab.bounding_box(css(".unreadable")).overlaps(tab.bounding_box(css(".street")))
  tab.focus("Start over")
  expect tab.bounding_box(css("h1")).y < -200.0
  expect 0.0 <= tab.bounding_box(css(".unreadable")).y < 100.0
}

test "a save that can't be read starts a new game" {
  expect open_saved_text(`{"first_seed":0,"house":"lighthouse"}`).is_visible("The Cottage")
}

test "an end that takes the focus is scrolled out from under the notice" {
  set_time_limit(120s)
  tab = open_saved_text(cut_off)
  tab.resize(390, 600)
  tab.click("Tags")
  tab.focus("End 1")
  tab.scroll_by(css("html"), 0.0, tab.bounding_box("End F").y - 10.0)
  expect (tab.bounding_box("End F").y - 10.0).abs() < 1.0
  expect tab.bounding_box("End F").overlaps(tab.bounding_box(css(".unreadable")))

  tab.press("shift+tab")
  expect tab.is_focused("End F") and tab.bounding_box("End F").y >= 0.0
  expect not tab.bounding_box("End F").overlaps(tab.bounding_box(css(".unreadable")))
}
