// A name that's written from right to left stands where an English one would, and moves nothing.
import test_tabs { BrowserTab, css, open_tab }

with test_tabs

const makeup = "איפור"

fn rename(tab: BrowserTab, name: Str, field: Str, new_name: Str) {
  tab.click("Edit {name}")
  tab.type(field, new_name)
  tab.click("Save")
}

test "a card's heading draws a Hebrew name, and then the dot and the count" {
  tab = open_tab("/")
  rename(tab, "Hair and makeup", "Group name", makeup)
  expect tab.texts(css(".group.group-3 h3")) == ["{makeup} · 5"]
  heading = tab.bounding_box(css(".group.group-3 h3"))
  count = tab.bounding_box(css(".group.group-3 h3 .muted"))
  expect count.x > heading.x + 10.0 and count.x + count.width >= heading.x + heading.width - 1.0
}
