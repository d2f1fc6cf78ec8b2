import test_tabs { css, open_tab }
import ../page_helpers { remove, set_field }

with test_tabs

test "a group is entered as four halal, one of whom also avoids dairy" {
  tab = open_tab("/")
  tab.click("Add group")
  tab.type("Group name", "Sound")
  tab.type("How many people", "4")
  tab.click(css("dialog label", text: "Halal"))
  tab.click("Some of them have other needs")
  tab.click(css(".of-whom label", text: "Dairy-free"))
  tab.click("They eat last, so hold their portions back")
  tab.click("Save")
  expect tab.texts(css(".group:last-child .party p"))
    == ["3 × halal → 3 Chicken shawarma", "1 × dairy-free, halal · 1 short"]
  expect tab.texts(css(".group:last-child .badge")) == ["Eats last"]
  expect tab.count(css(".group .figure")) == 62
}

test "a group can't have fewer people than its own lines" {
  tab = open_tab("/")
  set_field(tab, "Vegetarians", "How many people", "1")
  expect tab.is_visible("These lines come to 2 people, but the group has only 1.")
  tab.type("How many people", "2")
  tab.click("Save")
  expect tab.texts(css(".group.group-2 .party p"))
    == ["2 × vegetarian, gluten-free → 2 Chickpea curry"]
}

test "a line with no need ticked is refused, and removing it keeps the other" {
  tab = open_tab("/")
  parties = tab.texts(css(".party p"))
  tab.click("Edit Vegetarians")
  tab.click("Some of them have other needs")
  tab.click("Save")
  expect tab.is_visible("Tick what else the people on line 2 need, or remove that line.")
  tab.click("Remove line 2")
  tab.click("Save")
  expect not tab.is_visible("Edit group") and tab.texts(css(".party p")) == parties
}

test "a line with no number isn't dropped, and Escape forgets what was typed" {
  tab = open_tab("/")
  set_field(tab, "Vegetarians", "People on line 1", "")
  expect tab.is_visible("Edit group")
  tab.press("escape")
  tab.click("Edit Vegetarians")
  expect tab.value("People on line 1") == "2"
}

test "removing a group frees its portions, and ends its highlight" {
  tab = open_tab("/")
  tab.hover("Edit Vegetarians")
  expect tab.count(css(".dish .taken:not(.dimmed)")) == 12
  remove(tab, "Vegetarians")
  tab.hover("Add group")
  expect tab.texts(css(".party p")).has("5 × vegan → 5 Chickpea curry")
  expect tab.count(css(".dimmed")) == 0
}

test "saving a form untouched changes nothing" {
  tab = open_tab("/")
  for name in ["Vegetarians", "Camera crew", "Chicken shawarma", "details"] {
    tab.click("Edit {name}")
    tab.click("Save")
    expect tab.count(css("dialog")) == 0 and tab.is_disabled("Undo")
  }
}

test "a crowd is drawn as sixty figures and a number for the rest" {
  tab = open_tab("/")
  set_field(tab, "Grips and electrics", "How many people", "203")
  expect tab.texts(css(".group.group-0 .figures small")) == ["+100"]
  tab.click(css(".suggestion.best"))
  expect tab.texts(css(".group.group-0 .figures small")) == ["+140"]
  expect tab.count(css(".group.group-0 .figure")) == 63
}
