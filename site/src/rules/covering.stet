// Finds the cheapest whole trays that meet a list of demands, each of which says "these dishes
// need so many portions between them". It knows nothing of people or diets.
//
// It settles one dish at a time, from the dearest portion to the cheapest. Part orders that leave
// the same demands unmet can be finished in the same ways, so only the best of them is kept.
import ./order { Trays, TraySize }

// A dish of which up to `room` trays can be bought, at `price` cents. `rank` is its place on the
// menu.
pub data Item { rank: Int, price: Size, per_tray: TraySize, room: Trays }

// It has a Bool for each item.
pub data Demand { items: List<Bool>, portions: Int }

// The trays are in the order of the items' ranks.
pub data Choice { cost: Int, count: Int, trays: List<Int> }

// A search that's complete has missed nothing within its budget.
pub data Found { best: Choice?, is_complete: Bool, steps: Int }

// Ties go to the fewest trays, and then to the most of the dish that's higher on the menu.
pub fn Choice.beats(self, other: Choice) -> Bool {
  if @cost != other.cost { return @cost < other.cost }
  if @count != other.count { return @count < other.count }
  @trays > other.trays
}

const rate_scale = 1000

// What a portion costs in thousandths of a cent, rounded down.
pub fn Item.rate(self) -> Int { @price * rate_scale / @per_tray }

// A part order. No way of finishing it comes to less than `floor`.
data Partial { choice: Choice, floor: Int }

// The items go from the lowest rate to the highest. It passes over any order that costs more than
// `budget`, and gives up on the least promising once it has spent `effort` steps on an item.
pub fn search(items: [Item], demands: [Demand], budget: Int, effort: Int) -> Found {
  nothing = Choice { cost: 0, count: 0, trays: List.filled(items.size, 0) }
  var rows = demands.map(demand => demand.items)

  // Each part order is kept under the portions that each row still lacks.
  var partials = Map<List<Int>, Partial>()
  partials[demands.map(demand => demand.portions)] = Partial { choice: nothing, floor: 0 }
  var is_complete = true, steps = 0
  for last in reverse 0..items.size {
    stage = Stage(items[..last + 1], rows)
    var next = Map<List<Int>, Partial>()
    allowed = effort / stage.steps_per_try()
    var tries = allowed
    for lacking in partials.keys().sorted_by(it => partials[it].floor) {
      if not stage.extend(lacking, partials[lacking].choice, budget, edit tries, edit next) {
        is_complete = false
        break
      }
    }

    steps += (allowed - tries) * stage.steps_per_try()
    rows = stage.rows
    partials = next
  }

  var best: Choice? = none
  for lacking, partial in partials {
    if lacking.any(portions => portions > 0) { continue }
    if best is none or (best is some(other) and partial.choice.beats(other)) {
      best = partial.choice
    }
  }

  Found { best, is_complete, steps }
}

// The step that settles `item`, and leaves the `rest`. Rows that differed only in that item become
// one, and `moves` says where each has gone.
data Stage { item: Item, rest: List<Item>, rows: List<List<Bool>>, moves: List<Move> }
data Move { to: Size, has_item: Bool }

fn Stage.new(items: [Item], old_rows: [List<Bool>]) -> Stage {
  last = items.size - 1
  var rows = List<List<Bool>>(), moves = List<Move>()
  var places = Map<List<Bool>, Size>()
  for row in old_rows {
    shorter = row[..last].list()
    if not places.has(shorter) {
      places[shorter] = rows.size
      rows.push(shorter)
    }

    moves.push(Move { to: places[shorter], has_item: row[last] })
  }

  Stage { item: items[last], rest: items[..last], rows, moves }
}

// Keeping a part order takes about as long as this many steps of arithmetic.
const steps_to_keep = 200

fn Stage.steps_per_try(self) -> Int { steps_to_keep + @moves.size + @rows.size * @rest.size }

// Adds each useful number of the item's trays to a part order. Returns false if it runs out of
// tries first.
fn Stage.extend(
  self,
  lacking: [Int],
  choice: Choice,
  budget: Int,
  edit tries: Int,
  edit next: Map<List<Int>, Partial>,
) -> Bool {
  with_most = @after(lacking, @item.room)
  var trays = 0
  while trays <= @item.room {
    if tries <= 0 { return false }
    tries -= 1
    left = @after(lacking, trays)
    outlook = outlook_for(@rest, @rows, left)
    cost = choice.cost + trays * @item.price

    // This item is the dearest that's left, so more of it can only raise the floor.
    floor = cost + outlook.floor
    if floor > budget { break }
    if outlook.unmet > 0 {
      trays += outlook.unmet.ceil_div(@item.per_tray)
      continue
    }

    is_enough = left == with_most
    var longer = Choice { cost, count: choice.count + trays, trays: choice.trays }
    longer.trays[@item.rank] = trays
    keep_best(edit next, left, Partial { choice: longer, floor })
    if is_enough { break }
    trays += 1
  }

  true
}

fn keep_best(edit kept: Map<List<Int>, Partial>, take lacking: List<Int>, take partial: Partial) {
  if kept.get(lacking) is some(other) and not partial.choice.beats(other.choice) { return }
  kept[lacking] = partial
}

// What each of the new rows lacks, once so many trays of the item are bought.
fn Stage.after(self, lacking: [Int], trays: Int) -> List<Int> {
  portions = trays * @item.per_tray
  var left = List.filled(@rows.size, 0)
  for at, move in @moves {
    left[move.to] = max(left[move.to], lacking[at] - if move.has_item { portions } else { 0 })
  }

  left
}

// Meeting what's lacking costs at least `floor`, and `unmet` portions are beyond these items.
data Outlook { floor: Int, unmet: Int }

// Supposes that portions could be bought singly. All that the cheaper items couldn't supply, even
// at their most, has to cost at least the next item's rate.
fn outlook_for(items: [Item], rows: [List<Bool>], lacking: [Int]) -> Outlook {
  var left = lacking.list()
  var unmet = max(0, left.max() else 0)
  var total = 0, rate = 0
  for at, item in items {
    if unmet == 0 { break }
    total += (item.rate() - rate) * unmet
    rate = item.rate()
    portions = item.room * item.per_tray
    unmet = 0
    for r, row in rows {
      if row[at] { left[r] -= portions }
      unmet = max(unmet, left[r])
    }
  }

  Outlook { floor: total.ceil_div(rate_scale), unmet }
}
