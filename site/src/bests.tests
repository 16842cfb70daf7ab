import test_tabs { BrowserTab, css, wait }
import ./player { open_game, text_of, walk }

with test_tabs

const warning = "Your changes couldn't be saved on this device."

fn stars_in(tab: BrowserTab) -> Text {
  tab.press("m")
  total = text_of(tab, ".total")
  tab.press("escape")
  total
}

test "once there's room, a tab saves the bests that it couldn't, and keeps another tab's" {
  set_time_limit(120s)
  tab = open_game("/?desert=1")
  walk(tab, "NSEEEE")
  tab.set_storage_full(true)
  tab.click("Next desert")
  walk(tab, "NNEEEE")
  expect tab.is_visible(warning)
  wait(10s)
  tab.click("Dismiss")
  tab.click("Next desert")
  tab.set_storage_full(false)
  other = open_game("/?desert=4")
  walk(other, "EENNEES")
  other.close()
  walk(tab, "NNNSWWWW")
  tab.press("m")
  tab.click(css(".name", text: "1. First Light"))
  walk(tab, "EEEE")
  expect stars_in(tab) == "12 of 60 stars" and not tab.is_visible(warning)
  tab.reload()
  expect stars_in(tab) == "12 of 60 stars"
}
