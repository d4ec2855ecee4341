import test_tabs { BrowserTab, css, open_blank_tab }

with test_tabs

const notice = "Your saved game couldn't be read, so this is a new one."
const cut_short = `{"seed":3,"tur`

fn open_on(text: Str?) -> BrowserTab {
  tab = open_blank_tab()
  tab.store(:local, "quail", text)
  tab.visit("/")
  tab
}

test "a save that was cut short is announced until the first move, and is kept" {
  tab = open_on(cut_short)
  tab.resize(360, 740)
  expect tab.is_visible("Week 1 of 4") and tab.is_visible(notice)
  expect not tab.bounding_box(css(".lost-save")).overlaps(tab.bounding_box("Watch the week"))
  tab.click("Watch the week")
  expect not tab.is_visible(notice)
  tab.reload()
  expect tab.is_visible("Week 2 of 4") and not tab.is_visible(notice)
  expect tab.stored(:local, "quail.unread") == cut_short
}
