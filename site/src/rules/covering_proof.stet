// Why the search misses no order that's within its budget.
part of covering

// The first `count` items make up what each row lacks, given `extra` portions for every row.
spec fn meets(
  items: [Item],
  count: Int,
  rows: [List<Bool>],
  lacking: [Int],
  trays: [Int],
  extra: Int,
) -> Bool {
  fits(items, trays)
    and 0 <= count <= items.size
    and extra >= 0
    and lacking.size == rows.size
    and every at, row in rows {
      row.size == count and supply(items, count, row, trays) + extra >= lacking[at]
    }
}

// The first `count` of these trays would finish one of the part orders, for no more than `total`.
spec fn leads_to(
  items: [Item],
  count: Int,
  rows: [List<Bool>],
  kept: Partials,
  trays: [Int],
  total: Int,
) -> Bool {
  any lacking, partial in kept {
    meets(items, count, rows, lacking, trays, 0)
      and partial.basket.cost + price_of(items, count, trays) <= total
  }
}

spec fn is_no_worse(later: Partials, earlier: Partials) -> Bool {
  every lacking, partial in earlier {
    later.get(lacking) is some(it) and it.basket.cost <= partial.basket.cost
  }
}

// These trays finish a part order that has cost so much, within the budget.
spec fn Stage.finishes(self, lacking: [Int], cost: Int, budget: Int, trays: [Int]) -> Bool {
  meets(@items, @last + 1, @old_rows, lacking, trays, 0)
    and cost + price_of(@items, @last + 1, trays) <= budget
}

// No way of finishing it with fewer than `limit` trays of this item has been lost.
spec fn Stage.is_extended_below(
  self,
  limit: Int,
  lacking: [Int],
  cost: Int,
  budget: Int,
  next: Partials,
) -> Bool {
  every trays: List<Int> {
    if @finishes(lacking, cost, budget, trays) and trays[@last] < limit {
      leads_to(@items, @last, @rows, next, trays, cost + price_of(@items, @last + 1, trays))
    }
  }
}

spec fn Stage.is_extended(self, lacking: [Int], cost: Int, budget: Int, next: Partials) -> Bool {
  @is_extended_below(@items[@last].room + 1, lacking, cost, budget, next)
}

// Each new row lacks nothing, or else just what one of the rows that became it does.
spec fn Stage.is_left(self, lacking: [Int], added: Int, left: [Int]) -> Bool {
  lacking.size == @moves.size and left.size == @rows.size and every place, portions in left {
    portions == 0 or any at, row in @old_rows {
      @moves[at] == place
        and portions == lacking[at] - if row[@last] { added * @items[@last].per_tray } else { 0 }
    }
  }
}

// The outlook holds for any trays, even with `extra` portions at the rate of this stage's item.
spec fn Stage.is_sound(self, lacking: [Int], outlook: Outlook) -> Bool {
  every trays: List<Int> {
    every extra: Int {
      if meets(@items, @last, @rows, lacking, trays, extra) {
        outlook.unmet <= extra
          and (outlook.floor - 1) * rate_scale
            < price_of(@items, @last, trays) * rate_scale + @items[@last].rate() * extra
      }
    }
  }
}

// What's `left` is what the first `count` items couldn't supply, even at their most.
spec fn Stage.is_beyond(self, count: Int, lacking: [Int], left: [Int]) -> Bool {
  0 <= count <= @last
    and lacking.size == @rows.size
    and left.size == @rows.size
    and every at, row in @rows { left[at] == lacking[at] - capacity(@items, count, row) }
}

spec fn capacity(items: [Item], count: Int, row: [Bool]) -> Int {
  require 0 <= count <= items.size and count <= row.size

  range_list(0, count).sum(at => if row[at] { items[at].room * items[at].per_tray } else { 0 })
}

spec fn portions_in(items: [Item], count: Int, trays: [Int]) -> Int {
  require 0 <= count <= items.size and trays.size == items.size

  range_list(0, count).sum(at => items[at].per_tray * trays[at])
}

// `total` is no more than the first `count` items' price, with all later portions at `rate`.
spec fn Stage.is_sound_so_far(self, count: Int, lacking: [Int], total: Int, rate: Int) -> Bool {
  0 <= count <= @last and every trays: List<Int> {
    every extra: Int {
      if meets(@items, @last, @rows, lacking, trays, extra) {
        total
          <= price_of(@items, count, trays) * rate_scale
            + rate * @later_portions(count, trays, extra)
      }
    }
  }
}

spec fn Stage.later_portions(self, count: Int, trays: [Int], extra: Int) -> Int {
  require 0 <= count <= @last and trays.size == @items.size

  portions_in(@items, @last, trays) - portions_in(@items, count, trays) + extra
}

proof fn supply_is_bounded(items: [Item], first: Int, count: Int, row: [Bool], trays: [Int]) {
  require fits(items, trays) and 0 <= first <= count <= items.size and count <= row.size
  decreases count
  claim portions_in(items, first, trays) <= portions_in(items, count, trays)
  claim supply(items, count, row, trays)
    <= capacity(items, first, row)
      + portions_in(items, count, trays)
      - portions_in(items, first, trays)

  if count > 0 {
    supply_is_bounded(items, min(first, count - 1), count - 1, row, trays)
    item = items[count - 1]
    prove 0 <= item.per_tray * trays[count - 1] <= item.room * item.per_tray
  }
}

proof fn unmet_is_bought_later(
  stage: Stage,
  count: Int,
  lacking: [Int],
  left: [Int],
  unmet: Int,
  trays: [Int],
  extra: Int,
) {
  require 0 <= count <= stage.last
    and meets(stage.items, stage.last, stage.rows, lacking, trays, extra)
  require unmet == 0 or (left.has(unmet) and stage.is_beyond(count, lacking, left))
  claim unmet <= stage.later_portions(count, trays, extra)

  prove every at, row in stage.rows {
    lacking[at] - capacity(stage.items, count, row) <= stage.later_portions(count, trays, extra)
  } by {
    supply_is_bounded(stage.items, count, stage.last, row, trays)
  }
}

proof fn rate_is_rounded_down(item: Item, trays: Int) {
  require trays >= 0
  claim 0 <= item.rate()
    and item.rate() * (item.per_tray * trays) <= item.price * trays * rate_scale
}

proof fn next_rate_applies(
  stage: Stage,
  at: Int,
  lacking: [Int],
  left: [Int],
  unmet: Int,
  total: Int,
  rate: Int,
) {
  require 0 <= at < stage.last and rate <= stage.items[at].rate()
  require unmet == 0 or (left.has(unmet) and stage.is_beyond(at, lacking, left))
  require stage.is_sound_so_far(at, lacking, total, rate)

  spec higher = stage.items[at].rate()
  claim stage.is_sound_so_far(at + 1, lacking, total + (higher - rate) * unmet, higher)

  prove every trays: List<Int> {
    every extra: Int {
      if meets(stage.items, stage.last, stage.rows, lacking, trays, extra) {
        total + (higher - rate) * unmet
          <= price_of(stage.items, at + 1, trays) * rate_scale
            + higher * stage.later_portions(at + 1, trays, extra)
      }
    }
  } by {
    unmet_is_bought_later(stage, at, lacking, left, unmet, trays, extra)
    rate_is_rounded_down(stage.items[at], trays[at])
    prove (higher - rate) * unmet <= (higher - rate) * stage.later_portions(at, trays, extra)
    prove stage.later_portions(at, trays, extra)
      == stage.later_portions(at + 1, trays, extra) + stage.items[at].per_tray * trays[at]
  }
}

proof fn all_rates_apply(
  stage: Stage,
  lacking: [Int],
  left: [Int],
  unmet: Int,
  total: Int,
  rate: Int,
) {
  require rate <= stage.items[stage.last].rate()
  require unmet == 0 or (left.has(unmet) and stage.is_beyond(stage.last, lacking, left))
  require stage.is_sound_so_far(stage.last, lacking, total, rate)
  claim every trays: List<Int> {
    every extra: Int {
      if meets(stage.items, stage.last, stage.rows, lacking, trays, extra) {
        unmet <= extra
          and total
            <= price_of(stage.items, stage.last, trays) * rate_scale
              + stage.items[stage.last].rate() * extra
      }
    }
  } by {
    unmet_is_bought_later(stage, stage.last, lacking, left, unmet, trays, extra)
  }
}

// Any trays of the item beyond those that were added count as extra portions.
proof fn the_rest_meet_what_is_left(
  stage: Stage,
  added: Int,
  lacking: [Int],
  left: [Int],
  trays: [Int],
  extra: Int,
) {
  require stage.is_left(lacking, added, left)
  require meets(stage.items, stage.last + 1, stage.old_rows, lacking, trays, 0)
  require extra >= 0 and extra >= (trays[stage.last] - added) * stage.items[stage.last].per_tray
  claim meets(stage.items, stage.last, stage.rows, left, trays, extra)

  // An old row supplies what its new row does, and the last item's portions if it has that.
  prove every at, row in stage.old_rows {
    supply(stage.items, stage.last + 1, row, trays)
      == supply(stage.items, stage.last, stage.rows[stage.moves[at]], trays)
        + if row[stage.last] { stage.items[stage.last].per_tray * trays[stage.last] } else { 0 }
  }
}

proof fn outlook_holds(
  stage: Stage,
  added: Int,
  lacking: [Int],
  left: [Int],
  outlook: Outlook,
  trays: List<Int>,
) {
  require stage.is_left(lacking, added, left) and stage.is_sound(left, outlook)
  require meets(stage.items, stage.last + 1, stage.old_rows, lacking, trays, 0)
  require 0 <= added <= trays[stage.last]

  spec item = stage.items[stage.last]
  claim outlook.unmet <= (trays[stage.last] - added) * item.per_tray
  claim added * item.price + outlook.floor <= price_of(stage.items, stage.last + 1, trays)

  more = trays[stage.last] - added
  the_rest_meet_what_is_left(stage, added, lacking, left, trays, item.per_tray * more)
  rate_is_rounded_down(item, more)
}

proof fn the_rest_are_too_dear(
  stage: Stage,
  added: Int,
  lacking: [Int],
  left: [Int],
  outlook: Outlook,
  cost: Int,
  budget: Int,
  next: Partials,
) {
  require added >= 0 and stage.is_left(lacking, added, left) and stage.is_sound(left, outlook)
  require stage.is_extended_below(added, lacking, cost, budget, next)
  require cost + added * stage.items[stage.last].price + outlook.floor > budget
  claim stage.is_extended(lacking, cost, budget, next)

  prove every trays: List<Int> {
    if stage.finishes(lacking, cost, budget, trays) { trays[stage.last] < added }
  } by {
    if trays[stage.last] >= added { outlook_holds(stage, added, lacking, left, outlook, trays) }
  }
}

proof fn fewer_fall_short(
  stage: Stage,
  added: Int,
  lacking: [Int],
  left: [Int],
  outlook: Outlook,
  cost: Int,
  budget: Int,
  next: Partials,
) {
  require added >= 0 and stage.is_left(lacking, added, left) and stage.is_sound(left, outlook)
  require stage.is_extended_below(added, lacking, cost, budget, next)

  spec fewest = added + outlook.unmet.ceil_div(stage.items[stage.last].per_tray)
  claim stage.is_extended_below(fewest, lacking, cost, budget, next)

  prove every trays: List<Int> {
    if stage.finishes(lacking, cost, budget, trays) and trays[stage.last] >= added {
      trays[stage.last] >= fewest
    }
  } by {
    outlook_holds(stage, added, lacking, left, outlook, trays)
  }
}

proof fn stays_extended(
  stage: Stage,
  limit: Int,
  lacking: [Int],
  cost: Int,
  budget: Int,
  earlier: Partials,
  later: Partials,
) {
  require is_no_worse(later, earlier)
    and stage.is_extended_below(limit, lacking, cost, budget, earlier)
  claim stage.is_extended_below(limit, lacking, cost, budget, later)
}

// A part order with `added` trays stands for any up to `most`, if those would leave just as much.
proof fn stands_for_more(
  stage: Stage,
  added: Int,
  most: Int,
  lacking: [Int],
  left: List<Int>,
  cost: Int,
  budget: Int,
  next: Partials,
) {
  require stage.is_left(lacking, most, left)
    and stage.is_extended_below(added, lacking, cost, budget, next)
  require next.get(left) is some(it)
    and it.basket.cost <= cost + added * stage.items[stage.last].price
  claim stage.is_extended_below(most + 1, lacking, cost, budget, next)

  prove every trays: List<Int> {
    if stage.finishes(lacking, cost, budget, trays) and added <= trays[stage.last] <= most {
      leads_to(
        stage.items,
        stage.last,
        stage.rows,
        next,
        trays,
        cost + price_of(stage.items, stage.last + 1, trays),
      )
    }
  } by {
    the_rest_meet_what_is_left(stage, most, lacking, left, trays, 0)
  }
}
