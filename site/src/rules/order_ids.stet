// How ids are given out, and what becomes of them when the whole order is replaced.
//
// A form finds its group or dish by id, and may stay open while another tab does anything at all.
// So an id must never come to mean something else, and `next_id` never goes down.
part of order

fn Order.take_id(edit self) -> Int {
  @next_id += 1
  @next_id - 1
}

// For undo and redo. The ids that have been given out since `snapshot` was taken stay used.
pub fn Order.restore(edit self, snapshot: Order) {
  claim @next_id >= old @next_id and self == Order { ..snapshot, next_id: @next_id }

  self = Order { ..snapshot, next_id: max(@next_id, snapshot.next_id) }
}

pub fn Order.start_blank(edit self) {
  claim @groups.is_empty() and @dishes.is_empty() and @details() == Order().details()
  claim @next_id == old @next_id

  self = Order { next_id: @next_id }
}

// The ids in `sample_order()` may have been given out here already, so its groups and dishes get
// new ones. But one that's still here under its own name keeps the id that it has here.
pub fn Order.start_sample(edit self) {
  spec loaded = sample_order()
  claim every group in @groups {
    group.id >= old @next_id
      or any it in old @groups { it.id == group.id and it.name == group.name }
  }

  claim every dish in @dishes {
    dish.id >= old @next_id or any it in old @dishes { it.id == dish.id and it.name == dish.name }
  }

  claim @next_id >= old @next_id and @details() == loaded.details()
  claim @groups.size == loaded.groups.size and @dishes.size == loaded.dishes.size
  claim every at, group in loaded.groups { @groups[at] == Group { ..group, id: @groups[at].id } }
  claim every at, dish in loaded.dishes { @dishes[at] == Dish { ..dish, id: @dishes[at].id } }

  fresh = sample_order()
  var next_id = max(@next_id, fresh.next_id), sample_ids = Map<Int, Int>()
  group_ids = @ids_for_sample(
    fresh.groups.map(it => Named { id: it.id, name: it.name }),
    @groups.map(it => Named { id: it.id, name: it.name }),
    edit next_id,
    edit sample_ids,
  )
  dish_ids = @ids_for_sample(
    fresh.dishes.map(it => Named { id: it.id, name: it.name }),
    @dishes.map(it => Named { id: it.id, name: it.name }),
    edit next_id,
    edit sample_ids,
  )
  self = Order {
    ..fresh,
    groups: List.filled_by(group_ids.size, at => Group { ..fresh.groups[at], id: group_ids[at] }),
    dishes: List.filled_by(dish_ids.size, at => Dish { ..fresh.dishes[at], id: dish_ids[at] }),
    next_id,
    sample_ids,
  }
}

// A group or a dish.
data Named { id: Int, name: Text }

// For each of the sample's groups or dishes, the id that it has among those that are `here`, or
// else a new one. The last two parameters are the new order's fields, as they're being worked out.
fn Order.ids_for_sample(
  self,
  in_sample: [Named],
  here: [Named],
  edit next_id: Int,
  edit sample_ids: Map<Int, Int>,
) -> List<Int> {
  proved require every later, it in in_sample {
    every earlier in 0..later { in_sample[earlier].id != it.id }
  }

  proved require every it in here { it.id < next_id }
  claim result.size == in_sample.size and next_id >= old next_id
  claim every at, id in result {
    old next_id <= id < next_id
      or any it in here { it.id == id and @is_from_sample(it, in_sample[at]) }
  }

  claim every later, id in result {
    every earlier in 0..later { result[earlier] != id }
  }

  var ids = List<Int>()
  for done, wanted in in_sample {
    invariant ids.size == done and next_id >= old next_id

    id = here.first_where(it => @is_from_sample(it, wanted))?.id else next_id
    if id == next_id { next_id += 1 }
    if id != wanted.id { sample_ids[id] = wanted.id }
    ids.push(id)
  }

  ids
}

// The one `here` began as this one of the sample's, and still has its name.
fn Order.is_from_sample(self, here: Named, in_sample: Named) -> Bool {
  (@sample_ids.get(here.id) else here.id) == in_sample.id and here.name == in_sample.name
}
