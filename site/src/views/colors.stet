// Ties each group to its portions, by color and by a highlight.
import ../desk

// style.css has a class for each, from group-0 up.
const color_count = 8

// The group that the pointer is on.
var spotlit: Int? = none

pub fn color_of(group_id: Int) -> Int {
  (desk.current.groups.find_where(group => group.id == group_id) else 0) % color_count
}

pub fn spotlight(group_id: Int?) { @spotlit = group_id }

// A group that's removed from under the pointer never hears it leave, so it has to be looked for.
pub fn is_dimmed(group_id: Int) -> Bool {
  id = @spotlit else return false
  id != group_id and desk.current.groups.any(group => group.id == id)
}
