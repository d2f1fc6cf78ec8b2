// How ids are given out, and what becomes of them when the whole order is replaced.
//
// A form finds its group or dish by id, and may stay open while another tab does anything at all.
// So an id must never come to mean something else, and `next_id` never goes down.
part of order

fn Order.take_id(edit self) -> Int {
  @next_id += 1
  @next_id - 1
}

// For an undo or a new order. No id is given out again, since another tab may still have a form
// open on what had it.
pub fn Order.replace_with(edit self, other: Order) {
  claim @next_id >= old @next_id and self == Order { ..other, next_id: @next_id }

  self = Order { ..other, next_id: max(@next_id, other.next_id) }
}

// The ids in `fresh` may have been given out here already. So its groups and dishes get new ones,
// and a form that's still open can't come to mean one of them. One that's still here under its own
// name keeps the id that it has here.
pub fn Order.start_over(edit self, fresh: Order) {
  require every group in fresh.groups { group.choice is none }
  claim every group in @groups {
    group.id >= old @next_id
      or any it in old @groups { it.id == group.id and it.name == group.name }
  }

  claim every dish in @dishes {
    dish.id >= old @next_id or any it in old @dishes { it.id == dish.id and it.name == dish.name }
  }

  claim @next_id >= old @next_id and @details() == fresh.details()
  claim @groups.size == fresh.groups.size and @dishes.size == fresh.dishes.size
  claim every at, group in fresh.groups { @groups[at] == Group { ..group, id: @groups[at].id } }
  claim every at, dish in fresh.dishes { @dishes[at] == Dish { ..dish, id: @dishes[at].id } }

  var next_id = max(@next_id, fresh.next_id), sample_ids = Map<Int, Int>()
  group_ids = @ids_for(
    fresh.groups.map(it => Named { id: it.id, name: it.name }),
    @groups.map(it => Named { id: it.id, name: it.name }),
    edit next_id,
    edit sample_ids,
  )
  dish_ids = @ids_for(
    fresh.dishes.map(it => Named { id: it.id, name: it.name }),
    @dishes.map(it => Named { id: it.id, name: it.name }),
    edit next_id,
    edit sample_ids,
  )
  self = Order {
    ..fresh,
    groups: List.filled_by(group_ids.size, at => Group { ..fresh.groups[at], id: group_ids[at] }),
    dishes: List.filled_by(dish_ids.size, at => Dish { ..fresh.dishes[at], id: dish_ids[at] }),
    next_id,
    sample_ids,
  }
}

// A group or a dish.
data Named { id: Int, name: Text }

// The id that each of `fresh` has among those that are `here`, or else a new one.
fn Order.ids_for(
  self,
  fresh: [Named],
  here: [Named],
  edit next_id: Int,
  edit sample_ids: Map<Int, Int>,
) -> List<Int> {
  proved require every later, it in fresh {
    every earlier in 0..later { fresh[earlier].id != it.id }
  }

  proved require every it in here { it.id < next_id }
  claim result.size == fresh.size and next_id >= old next_id
  claim every at, id in result {
    old next_id <= id < next_id or any it in here { it.id == id and @is_same(it, fresh[at]) }
  }

  claim every later, id in result {
    every earlier in 0..later { result[earlier] != id }
  }

  var ids = List<Int>()
  for done, wanted in fresh {
    invariant ids.size == done and next_id >= old next_id

    id = here.first_where(it => @is_same(it, wanted))?.id else next_id
    if id == next_id { next_id += 1 }
    if id != wanted.id { sample_ids[id] = wanted.id }
    ids.push(id)
  }

  ids
}

fn Order.is_same(self, here: Named, in_sample: Named) -> Bool {
  (@sample_ids.get(here.id) else here.id) == in_sample.id and here.name == in_sample.name
}
