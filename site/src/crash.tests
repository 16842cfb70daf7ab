// What a crash may take, and how it comes back. test/crash.mjs kills a real browser.
import test_tabs { BrowserTab, css, wait }
import ./player { open_game, text_of, walk }

with test_tabs

// The page's walk, the map's stars and marks, and the easel's drawing.
fn all_that_shows(tab: BrowserTab) -> List<Text> {
  tab.reload()
  wait(300ms)
  var seen: List<Text> = [tab.screen()]
  tab.click("Map")
  seen.push(text_of(tab, ".total, .progress"))
  tab.click(css("strong", text: "Draw your own"))
  wait(200ms)
  seen.push(text_of(tab, ".finding"))
  seen
}

type Deed = step | undo | arrive | place_a_rock | fill_the_canteen

fn perform(tab: BrowserTab, deed: Deed) {
  match deed {
    :step => tab.press("down")
    :undo => tab.press("z")
    :arrive => for key in ["r", "right", "right", "right", "right"] { tab.press(key) }
    :place_a_rock | :fill_the_canteen => {
      tab.press("m")
      tab.click(css("strong", text: "Draw your own"))
      if deed == :place_a_rock { tab.click("Column 5, row 3") } else { tab.type("Canteen", "12") }
      tab.press("escape")
    }
  }
}

// A crash can take anything from :local, and nothing from :unsent.
test "whatever a player does, none of it depends on storage that a crash can take" {
  set_time_limit(180s)
  tab = open_game("/?desert=1")
  tab.resize(360, 640)
  perform(tab, :step)
  for deed in [Deed.all[each(0..5)], each(Deed.undo, Deed.arrive)] { perform(tab, deed) }
  before = all_that_shows(tab)
  for key in tab.stored_keys(:local) { tab.store(:local, key, none, is_heard: false) }
  expect all_that_shows(tab) == before
}
