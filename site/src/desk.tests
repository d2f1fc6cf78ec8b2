import test_tabs { BrowserTab, css, open_tab, wait }
import ./page_helpers {
  add_group, bill_total, dishes_on, remove, set_field, start_new_order, store_order, stored_order,
}
import ./rules/order { new_id }

with test_tabs

const unreadable = "Your saved order couldn't be read, so this is the sample."

fn slate(tab: BrowserTab) -> Text { tab.texts(css(".slate dd")).join(" | ") }

test "a blank order has a word in each empty place, and the old one can be put back" {
  tab = open_tab("/")
  sample = slate(tab)
  start_new_order(tab, "Blank order")
  expect slate(tab) == "Untitled | 0 | 0 | $0.00"
  expect tab.is_visible("Nobody to feed yet") and tab.is_visible("There's nothing to hold back.")
  tab.click("Put it back")
  expect slate(tab) == sample
}

test "the next day keeps the crew and the menu" {
  tab = open_tab("/")
  start_new_order(tab, "Same crew and menu, no trays")
  expect slate(tab) == "The Long Way Down, day 14 | 58 | 0 | $45.00"
    and tab.count(css(".dish")) == 4
}

test "changes are undone and redone one at a time, by button or by key" {
  tab = open_tab("/")
  expect tab.is_disabled("Undo") and tab.is_disabled("Redo")
  tab.double_click("One tray more of Chickpea curry")
  tab.click("Undo")
  expect tab.value("Trays of Chickpea curry") == "2"
  tab.press("ctrl+z")
  expect tab.value("Trays of Chickpea curry") == "1"
  tab.click("Redo")
  tab.press("ctrl+shift+z")
  tab.reload()
  expect tab.value("Trays of Chickpea curry") == "3"
}

test "the offer to put something back ends at the next change" {
  tab = open_tab("/")
  remove(tab, "Camera crew")
  expect tab.is_visible("Put it back")
  tab.click("One tray more of Chickpea curry")
  expect not tab.is_visible("Put it back")
}

test "two tabs keep each other's changes, and neither can undo the other's" {
  (first, second) = (open_tab("/"), open_tab("/"))
  first.click("One tray more of Chickpea curry")
  first.click("Edit Camera crew")
  first.type("How many people", "8")
  second.click("One tray more of Spinach lasagna")
  first.click("Save")
  wait(1s)
  expect slate(first) == "The Long Way Down, day 14 | 60 | 84 | $1,097.30"
  expect slate(second) == slate(first) and second.is_disabled("Undo")
}

// Another tab adds a group while this one is frozen in the background, and so isn't told.
fn add_group_unheard(tab: BrowserTab, name: Str) {
  var order = stored_order(tab)
  order.put_group(Group { id: new_id, name, count: 4 })
  store_order(tab, order, is_heard: false)
}

test "undo keeps another tab's change, even if this tab hadn't heard of it" {
  tab = open_tab("/")
  tab.click("One tray more of Chickpea curry")
  add_group_unheard(tab, "Sound")
  tab.click("Undo")
  expect tab.texts(css(".group h3")).last() == "Sound · 4"
  expect tab.is_disabled("Undo") and tab.is_disabled("Redo")
}

type Step = add_tray | next_day | undo | redo

fn take_step(tab: BrowserTab, step: Step) {
  match step {
    :add_tray => tab.click("One tray more of Beef short ribs")
    :next_day => start_new_order(tab, "Same crew and menu, no trays")
    :undo => if tab.is_enabled("Undo") { tab.click("Undo") }
    :redo => if tab.is_enabled("Redo") { tab.click("Redo") }
  }
}

test "no step loses a change that wasn't heard, and nor does undoing it" {
  tab = open_tab("/")
  for step in [Step.add_tray, :add_tray, :undo] { take_step(tab, step) }
  add_group_unheard(tab, "Sound")
  for step in [each(Step.add_tray, :next_day, :undo, :redo), :undo, :undo, :redo, :redo] {
    take_step(tab, step)
    expect tab.texts(css(".group h3")).last() == "Sound · 4"
  }
}

test "a form that was left open doesn't put back a mark that another tab took off" {
  (first, second) = (open_tab("/"), open_tab("/"))
  first.click("Edit Chicken shawarma")
  second.click("Edit Chicken shawarma")
  second.click(css("dialog label", text: "Nut-free"))
  second.click("Save")
  wait(1s)
  first.type("Price per tray ($)", "150")
  first.click("Save")
  wait(1s)
  expect second.texts(css("[aria-label='Chicken shawarma'] .marks li")) == ["Gluten-free", "Halal"]
  expect second.texts(css(".party p")).has("1 × nut-free → 1 Spinach lasagna")
}

test "an outdated form says so and keeps what was typed, and can be saved once it's reopened" {
  (button, field, other_field) = each(
    ("Edit Chickpea curry", "Dish name", "Trays to order"),
    ("Edit Camera crew", "Group name", "How many people"),
    ("Edit details", "Production", "Caterer"),
  )
  (tab, other) = (open_tab("/"), open_tab("/", browser: "other"))
  tab.click(button)
  tab.type(field, "Mine")
  other.click(button)
  other.type(other_field, "7")
  other.click("Save")
  tab.store(:local, "order", other.stored(:local, "order"), is_heard: each(true, false))
  tab.click("Save")
  expect tab.has_text(css("dialog [role=alert]"), "Not saved") and tab.value(field) == "Mine"
  expect tab.stored(:local, "order") == other.stored(:local, "order")

  tab.click("Cancel")
  tab.click(button)
  expect tab.value(other_field) == "7"
  tab.type(field, "Mine")
  tab.click("Save")
  expect tab.count(css("dialog")) == 0 and tab.has_text(css("main"), "Mine")
}

test "a form that's open while another tab starts a new order doesn't save over a new group" {
  (first, second) = (open_tab("/"), open_tab("/"))
  first.click("Edit Grips and electrics")
  start_new_order(second, "Blank order")
  add_group(second, "Sound", 4)
  first.click("Save")
  expect first.texts(css(".group h3")) == ["Sound · 4", "Grips and electrics · 21"]
}

fn load_sample(tab: BrowserTab) {
  start_new_order(tab, "Sample order")
  wait(1s)
}

fn crew_on(tab: BrowserTab) -> List<Text> { tab.texts(css(".group h3")) }

test "a renamed group's form doesn't reach the sample's, once another tab has loaded that" {
  (first, second) = (open_tab("/"), open_tab("/"))
  sample = crew_on(first)
  set_field(first, "Camera crew", "Group name", "Sound")
  first.click("Edit Sound")
  load_sample(second)
  (button, expected, heads) = each(("Remove", sample, "58"), ("Save", sample + ["Sound · 6"], "64"))
  first.click(button)
  wait(1s)
  for tab in [first, second] {
    expect crew_on(tab) == expected and tab.texts(css(".slate dd"))[1] == heads
  }

  expect first.count(css("dialog")) == 0 and not first.is_visible("Put it back")
}

const sample_dishes: List<Text> = [
  "Beef short ribs", "Chicken shawarma", "Spinach lasagna", "Chickpea curry",
]

test "a renamed dish's form doesn't reach the sample's, once another tab has loaded that" {
  (first, second) = (open_tab("/"), open_tab("/"))
  set_field(first, "Beef short ribs", "Dish name", "Brisket")
  first.click("Edit Brisket")
  load_sample(second)
  (button, expected, total) =
    each(("Remove", sample_dishes, "$930.86"), ("Save", sample_dishes + ["Brisket"], "$1,338.20"))
  first.click(button)
  wait(1s)
  for tab in [first, second] {
    expect dishes_on(tab) == expected and bill_total(tab) == total
  }
}

test "a group of the sample that's still there is the same one, however the sample came" {
  (first, second) = (open_tab("/"), open_tab("/"))
  sample = crew_on(first)
  if each(false, true) {
    start_new_order(second, "Blank order")
    load_sample(second)
  }

  first.click("Edit Camera crew")
  first.type("How many people", "8")
  load_sample(second)
  (button, expected) =
    each(("Remove", sample[..4].list()), ("Save", sample[..4] + ["Camera crew · 8"]))
  first.click(button)
  expect crew_on(first) == expected
}

// An earlier page saved this after "Blank order" and then "Sample order", so all its ids are new.
const sample_with_new_ids = `{"production":"The Long Way Down, day 14",`
  + `"caterer":"Second Helping Catering","groups":[`
  + `{"id":10,"name":"Grips and electrics","count":21,"needs":[],`
  + `"of_whom":[{"count":3,"also":["halal"]}],"eats_last":false},`
  + `{"id":11,"name":"Cast and directors","count":14,"needs":[],`
  + `"of_whom":[{"count":1,"also":["nut_free"]}],"eats_last":false},`
  + `{"id":12,"name":"Vegetarians","count":12,"needs":["vegetarian"],`
  + `"of_whom":[{"count":2,"also":["gluten_free"]}],"eats_last":false},`
  + `{"id":13,"name":"Hair and makeup","count":5,"needs":["vegan"],`
  + `"of_whom":[],"eats_last":false},`
  + `{"id":14,"name":"Camera crew","count":6,"needs":[],`
  + `"of_whom":[{"count":1,"also":["vegetarian"]}],"eats_last":true}],"dishes":[`
  + `{"id":15,"name":"Beef short ribs","price":186.00,"per_tray":12,"trays":2,`
  + `"marks":[],"limits":{}},`
  + `{"id":16,"name":"Chicken shawarma","price":142.50,"per_tray":12,"trays":2,`
  + `"marks":["gluten_free","nut_free","halal"],"limits":{}},`
  + `{"id":17,"name":"Spinach lasagna","price":98.00,"per_tray":12,"trays":1,`
  + `"marks":["vegetarian","nut_free","shellfish_free"],"limits":{}},`
  + `{"id":18,"name":"Chickpea curry","price":54.00,"per_tray":6,"trays":1,`
  + `"marks":["vegetarian","vegan","gluten_free","dairy_free"],"limits":{}}],`
  + `"delivery":45.00,"tax_rate":9.500,"next_id":19,`
  + `"sample_ids":[[10,1],[11,2],[12,3],[13,4],[14,5],[15,6],[16,7],[17,8],[18,9]]}`

test "the sample is still saved as an earlier page saved it" {
  tab = open_tab("/")
  start_new_order(tab, "Blank order")
  load_sample(tab)
  expect tab.stored(:local, "order") == sample_with_new_ids
}

test "a sample that an earlier page gave new ids opens, and its dishes are still the sample's" {
  first = open_tab("/")
  first.store(:local, "order", sample_with_new_ids)
  first.reload()
  expect not first.is_visible(unreadable) and bill_total(first) == "$930.86"

  second = open_tab("/")
  first.click("Edit Chickpea curry")
  first.type("Trays to order", "2")
  load_sample(second)
  first.click("Save")
  expect dishes_on(first) == sample_dishes and bill_total(first) == "$989.99"
}

test "Remove takes away a group or a dish that another tab has only edited" {
  (first, second) = (open_tab("/"), open_tab("/"))
  (name, field) = each(("Camera crew", "Group name"), ("Chickpea curry", "Dish name"))
  for tab in [first, second] { tab.click("Edit {name}") }
  second.type(field, "Other")
  second.click("Save")
  wait(1s)
  expect first.is_visible("Edit Other")
  first.click("Remove")
  expect not first.is_visible("Edit Other") and first.count(css(".group, .dish")) == 8
}

test "a form whose group is undone in another tab doesn't save over the next one" {
  (first, second) = (open_tab("/"), open_tab("/"))
  add_group(second, "Sound", 4)
  wait(1s)
  first.click("Edit Sound")
  second.click("Undo")
  add_group(second, "Stunts", 4)
  first.click("Save")
  expect first.texts(css(".group h3"))[5..] == ["Stunts · 4", "Sound · 4"]
}

test "while storage is full, changes can still be made and undone, and are saved later" {
  tab = open_tab("/")
  add_group(tab, "Sound", 4)
  tab.set_storage_full(true)
  add_group(tab, "Stunts", 4)
  add_group(tab, "Art", 4)
  expect tab.is_visible("Your changes couldn't be saved on this device.")
  tab.click("Undo")
  tab.set_storage_full(false)
  add_group(tab, "Props", 4)
  tab.reload()
  expect tab.texts(css(".group h3"))[5..] == ["Sound · 4", "Stunts · 4", "Props · 4"]
}

test "a saved order with half a tray is refused, and the page says so" {
  tab = open_tab("/")
  tab.store(
    :local,
    "order",
    `{"dishes":[{"id":1,"name":"Soup","price":9,"per_tray":4,"trays":1.5}],"next_id":2}`,
  )
  tab.reload()
  expect tab.is_visible(unreadable)
}

// An order as the page saves it, with two groups and two dishes.
fn saved_order(group_ids: [Int], dish_ids: [Int], next_id: Int) -> Text {
  group = `{"id":ID,"name":"Cast","count":3}`
  dish = `{"id":ID,"name":"Soup","price":9,"per_tray":4,"trays":1}`
  `{"groups":[GROUPS],"dishes":[DISHES],"next_id":NEXT}`
    .replace("GROUPS", group_ids.map(id => group.replace("ID", "{id}")).join(","))
    .replace("DISHES", dish_ids.map(id => dish.replace("ID", "{id}")).join(","))
    .replace("NEXT", "{next_id}")
}

test "a saved order whose ids are distinct is read" {
  tab = open_tab("/")
  tab.store(:local, "order", saved_order([3, 1], [4, 2], 5))
  tab.reload()
  expect slate(tab) == "Untitled | 6 | 8 | $18.00"
}

test "a saved order is refused if an id is repeated, or could be given out again" {
  tab = open_tab("/")
  (group_ids, dish_ids, next_id) = each(
    ([1, 1], [4, 2], 5),
    ([3, 1], [2, 2], 5),
    ([3, 1], [4, 2], 4),
    ([5, 1], [4, 2], 5),
    ([3, 0], [4, 2], 5),
    ([3, 1], [4, 0], 5),
  )
  tab.store(:local, "order", saved_order(group_ids, dish_ids, next_id))
  tab.reload()
  expect tab.is_visible(unreadable)
}

test "dishes that were saved with the same name are numbered, and keep those names" {
  tab = open_tab("/")
  saved = saved_order([1], [2, 3, 4, 5], 6)
    .replace(`"id":3,"name":"Soup"`, `"id":3,"name":"soup"`)
    .replace(`"id":4,"name":"Soup"`, `"id":4,"name":"Soup #2"`)
  tab.store(:local, "order", saved)
  tab.reload()
  expect dishes_on(tab) == ["Soup", "soup #3", "Soup #2", "Soup #4"]
  expect slate(tab) == "Untitled | 3 | 16 | $36.00"

  remove(tab, "Soup")
  tab.click("Undo")
  expect dishes_on(tab) == ["Soup", "soup #3", "Soup #2", "Soup #4"]
  tab.click("Redo")
  tab.reload()
  expect dishes_on(tab) == ["soup #3", "Soup #2", "Soup #4"]
}
