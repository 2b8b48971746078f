// A player whose save can't be read is told so.
import test_tabs { open_tab, wait }
import ./player { figures, knots, open_save, solder }

with test_tabs

const notice = "Your saved game couldn't be read, so a new one has begun."
const cut_off = `{"first_seed":0,"house":"inn","bests":[["cottage",{"climbs":2,"tar`

test "a save that was cut off is left alone, with a notice, until the first move" {
  tab = open_save(cut_off)
  expect tab.is_visible("The Cottage") and figures(tab) == ["0", "2", "0/6"]
  expect tab.is_visible(notice)
  wait(1m)
  expect tab.is_visible(notice) and tab.stored(:local, "cellar-to-attic") == cut_off
  tab.reload()
  expect tab.is_visible(notice)

  solder(tab, ["2 3"])
  expect not tab.is_visible(notice) and tab.stored(:local, "cellar-to-attic.unread") == cut_off
  tab.reload()
  expect knots(tab, "cellar") == ["Snip 2 and 3"] and not tab.is_visible(notice)
}

test "a first visit has no notice" { expect not open_tab("/").is_visible(notice) }
