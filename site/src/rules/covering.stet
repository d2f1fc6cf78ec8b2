// Finds the cheapest whole trays that meet a list of demands, each of which says "these dishes
// need so many portions between them". It knows nothing of people or diets.
//
// It settles one dish at a time, from the dearest portion to the cheapest. Part orders that leave
// the same demands unmet can be finished in the same ways, so only the best of them is kept.
import ./order { Trays, TraySize }

part covering_proof

pub type Cents = Int where 0 <= it <= 9_999_999

// A dish of which up to `room` trays can be bought. `rank` is its place on the menu.
pub data Item { rank: Int, price: Cents, per_tray: TraySize, room: Trays }

// It has a Bool for each item.
pub data Demand { items: List<Bool>, portions: Int }

// So many trays of each item, in the order of the items' ranks, and what they come to.
pub data Basket { cost: Int, count: Int, trays: List<Int> }

// A search that's complete has missed nothing within its budget.
pub data Found { best: Basket?, is_complete: Bool, steps: Int }

// Ties go to the fewest trays, and then to the most of the dish that's higher on the menu.
pub fn Basket.beats(self, other: Basket) -> Bool {
  if @cost != other.cost { return @cost < other.cost }
  if @count != other.count { return @count < other.count }
  @trays > other.trays
}

const rate_scale = 1000

// What a portion costs in thousandths of a cent, rounded down.
pub fn Item.rate(self) -> Int { @price * rate_scale / @per_tray }

// In the claims, `trays` is any order at all, with a number for each item.
pub spec fn fits(items: [Item], trays: [Int]) -> Bool {
  trays.size == items.size and every at, item in items { 0 <= trays[at] <= item.room }
}

// What the trays of the first `count` items cost.
pub spec fn price_of(items: [Item], count: Int, trays: [Int]) -> Int {
  require 0 <= count <= items.size and trays.size == items.size

  range_list(0, count).sum(at => items[at].price * trays[at])
}

// The portions of the first `count` items that are in this row.
pub spec fn supply(items: [Item], count: Int, row: [Bool], trays: [Int]) -> Int {
  require 0 <= count <= items.size and count <= row.size and trays.size == items.size

  range_list(0, count).sum(at => if row[at] { items[at].per_tray * trays[at] } else { 0 })
}

pub spec fn meets_all(items: [Item], demands: [Demand], trays: [Int]) -> Bool {
  fits(items, trays) and every it in demands {
    it.items.size == items.size and supply(items, items.size, it.items, trays) >= it.portions
  }
}

pub spec fn is_by_rate(items: [Item]) -> Bool {
  every later in 0..items.size {
    every earlier in 0..later { items[earlier].rate() <= items[later].rate() }
  }
}

// A part order. No way of finishing it comes to less than `floor`.
data Partial { basket: Basket, floor: Int }

// Each is kept under the portions that each row still lacks.
type Partials = Map<List<Int>, Partial>

// It passes over any order that costs more than `budget`, and gives up on the least promising once
// it has spent `effort` steps on an item.
pub fn search(items: [Item], demands: [Demand], budget: Int, effort: Int) -> Found {
  proved require is_by_rate(items) and every it in demands { it.items.size == items.size }
  claim every trays: List<Int> {
    if result.is_complete
        and meets_all(items, demands, trays)
        and price_of(items, items.size, trays) <= budget {
      result.best is some(best) and best.cost <= price_of(items, items.size, trays)
    }
  }

  nothing = Basket { cost: 0, count: 0, trays: List.filled(items.size, 0) }
  var rows = demands.map(demand => demand.items)
  var partials = Map<List<Int>, Partial>()
  wanted = demands.map(demand => demand.portions)
  partials[wanted] = Partial { basket: nothing, floor: 0 }
  prove every trays: List<Int> {
    if meets_all(items, demands, trays) { meets(items, items.size, rows, wanted, trays, 0) }
  }

  var is_complete = true, steps = 0
  for last in reverse 0..items.size {
    invariant every row in rows { row.size == last }
    invariant every lacking, _ in partials { lacking.size == rows.size }
    invariant every trays: List<Int> {
      if is_complete
          and meets_all(items, demands, trays)
          and price_of(items, items.size, trays) <= budget {
        leads_to(items, last, rows, partials, trays, price_of(items, items.size, trays))
      }
    }

    stage = Stage(items, last, rows)
    allowed = effort / stage.steps_per_try()
    var tries = allowed
    var next = Map<List<Int>, Partial>()
    if not stage.extend_all(partials, budget, edit tries, edit next) { is_complete = false }
    steps += (allowed - tries) * stage.steps_per_try()
    rows = stage.rows
    partials = next
  }

  Found { best: best_finished(partials), is_complete, steps }
}

fn best_finished(partials: Partials) -> Basket? {
  claim every lacking, partial in partials {
    if every portions in lacking { portions <= 0 } {
      result is some(best) and best.cost <= partial.basket.cost
    }
  }

  var best: Basket? = none
  for lacking, partial in partials {
    if lacking.any(portions => portions > 0) { continue }
    if best is some(other) and not partial.basket.beats(other) { continue }
    best = partial.basket
  }

  best
}

// The step that settles the item at `last`, and leaves those before it. Rows that differed only in
// that item become one, and `moves` says where each has gone.
type Stage {
  items: List<Item>,
  last: Size,
  old_rows: List<List<Bool>>,
  rows: List<List<Bool>>,
  moves: List<Size>,
}
  claim is_by_rate(@items) and @last < @items.size and @moves.size == @old_rows.size
  claim every row in @rows { row.size == @last }
  claim every at, row in @old_rows {
    row.size == @last + 1 and @moves[at] < @rows.size and @rows[@moves[at]] == row[..@last]
  }

fn Stage.new(items: [Item], last: Size, old_rows: [List<Bool>]) -> Stage {
  proved require is_by_rate(items) and last < items.size
  proved require every row in old_rows { row.size == last + 1 }
  claim identical(result.items, items)
    and result.last == last
    and identical(result.old_rows, old_rows)

  var rows = List<List<Bool>>(), moves = List<Size>()
  var places = Map<List<Bool>, Size>()
  for row in old_rows {
    invariant every it, place in places { place < rows.size and rows[place] == it }

    shorter = row[..last].list()
    if not places.has(shorter) {
      places[shorter] = rows.size
      rows.push(shorter)
    }

    moves.push(places[shorter])
  }

  Stage { items, last, old_rows, rows, moves }
}

// Keeping a part order takes about as long as this many steps of arithmetic.
const steps_to_keep = 200

fn Stage.steps_per_try(self) -> Int { steps_to_keep + @moves.size + @rows.size * @last }

// Extends each part order, from the most promising. Returns false if it runs out of tries first.
fn Stage.extend_all(
  self,
  partials: Partials,
  budget: Int,
  edit tries: Int,
  edit next: Partials,
) -> Bool {
  proved require next.is_empty() and every lacking, _ in partials { lacking.size == @moves.size }
  claim every lacking, _ in next { lacking.size == @rows.size }
  claim every lacking, partial in partials {
    if result { @is_extended(lacking, partial.basket.cost, budget, next) }
  }

  queue = partials.keys().sorted_by(lacking => partials[lacking].floor)
  for at, lacking in queue {
    invariant every done in queue[..at] {
      @is_extended(done, partials[done].basket.cost, budget, next)
    }

    spec before = next
    if not @extend(lacking, partials[lacking].basket, budget, edit tries, edit next) {
      return false
    }

    prove every done in queue[..at] {
      @is_extended(done, partials[done].basket.cost, budget, next)
    } by {
      stays_extended(
        self,
        @items[@last].room + 1,
        done,
        partials[done].basket.cost,
        budget,
        before,
        next,
      )
    }
  }

  true
}

// Adds each useful number of the item's trays to a part order.
fn Stage.extend(
  self,
  lacking: [Int],
  basket: Basket,
  budget: Int,
  edit tries: Int,
  edit next: Partials,
) -> Bool {
  proved require lacking.size == @moves.size and every it, _ in next { it.size == @rows.size }
  claim every it, _ in next { it.size == @rows.size }
  claim is_no_worse(next, old next)
  claim if result { @is_extended(lacking, basket.cost, budget, next) }

  item = @items[@last]
  with_most = @after(lacking, item.room)
  var added = 0
  while added <= item.room {
    // No way of finishing this part order with fewer trays of the item has been lost.
    invariant @is_extended_below(added, lacking, basket.cost, budget, next)

    if tries <= 0 { return false }
    tries -= 1
    left = @after(lacking, added)
    outlook = @outlook_for(left)
    cost = basket.cost + added * item.price

    // This item is the dearest that's left, so more of it can only raise the floor.
    floor = cost + outlook.floor
    if floor > budget {
      proof the_rest_are_too_dear(self, added, lacking, left, outlook, basket.cost, budget, next)
      return true
    }

    if outlook.unmet > 0 {
      proof fewer_fall_short(self, added, lacking, left, outlook, basket.cost, budget, next)
      added += outlook.unmet.ceil_div(item.per_tray)
      continue
    }

    is_enough = left == with_most
    var longer = Basket { cost, count: basket.count + added, trays: basket.trays }
    longer.trays[item.rank] = added
    spec before = next
    spec kept = left
    keep_best(edit next, left, Partial { basket: longer, floor })
    proof stays_extended(self, added, lacking, basket.cost, budget, before, next)
    proof stands_for_more(self, added, added, lacking, kept, basket.cost, budget, next)
    if is_enough {
      proof stands_for_more(self, added, item.room, lacking, kept, basket.cost, budget, next)
      return true
    }

    added += 1
  }

  true
}

fn keep_best(edit kept: Partials, take lacking: List<Int>, take partial: Partial) {
  claim is_no_worse(kept, old kept)
  claim kept.get(old lacking) is some(it) and it.basket.cost <= (old partial).basket.cost
  claim every it, _ in kept { it == old lacking or (old kept).has(it) }

  if kept.get(lacking) is some(other) and not partial.basket.beats(other.basket) { return }
  kept[lacking] = partial
}

// What each of the new rows lacks, once so many trays of the item are added.
fn Stage.after(self, lacking: [Int], added: Int) -> List<Int> {
  proved require lacking.size == @moves.size
  claim @is_left(lacking, added, result)

  portions = added * @items[@last].per_tray
  var left = List.filled(@rows.size, 0)
  for at, place in @moves {
    left[place] = max(left[place], lacking[at] - if @old_rows[at][@last] { portions } else { 0 })
  }

  left
}

// Meeting what's lacking costs at least `floor`, and `unmet` portions are beyond the items that are
// left.
data Outlook { floor: Int, unmet: Int }

// Supposes that portions could be bought singly. All that the cheaper items couldn't supply, even
// at their most, has to cost at least the next item's rate.
fn Stage.outlook_for(self, lacking: [Int]) -> Outlook {
  proved require lacking.size == @rows.size
  claim @is_sound(lacking, result)

  var left = lacking.list()
  var unmet = max(0, left.max() else 0)
  var total = 0, rate = 0
  for at in 0..@last {
    invariant left.size == lacking.size and (unmet == 0 or (unmet > 0 and left.has(unmet)))

    // What's left of each row is what the items so far couldn't supply, even at their most.
    invariant unmet == 0 or @is_beyond(at, lacking, left)

    // The total so far charges every later portion at just the rate that has been reached.
    invariant @is_sound_so_far(at, lacking, total, rate)

    item = @items[at]
    proof next_rate_applies(self, at, lacking, left, unmet, total, rate)
    total += (item.rate() - rate) * unmet
    rate = item.rate()
    if unmet > 0 {
      unmet = take_off(item.room * item.per_tray, at, @rows, edit left)
    }
  }

  proof all_rates_apply(self, lacking, left, unmet, total, rate)
  Outlook { floor: total.ceil_div(rate_scale), unmet }
}

// Takes an item's portions off each row that has it, and returns the most that any still lacks.
fn take_off(portions: Int, item: Size, rows: [List<Bool>], edit left: List<Int>) -> Int {
  proved require left.size == rows.size and every row in rows { item < row.size }
  claim left.size == rows.size and (result == 0 or (result > 0 and left.has(result)))
  claim every at, row in rows {
    left[at] == (old left)[at] - if row[item] { portions } else { 0 }
  }

  var most = 0
  for at, row in rows {
    if row[item] { left[at] -= portions }
    most = max(most, left[at])
  }

  most
}
