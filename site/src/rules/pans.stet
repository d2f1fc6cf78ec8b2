// Lays a dish's portions out in its trays, for drawing.
import ./serving { Serving }

// This many trays that are all alike are drawn as one stack, so a huge order stays a small picture.
const least_stack = 4

// Each place has the party that its portion goes to, or none if it's spare.
pub data Pan { places: List<Int?>, copies: Int }

pub fn pans_of(plan: Serving, dish: Int, per_tray: Size) -> List<Pan> {
  require per_tray > 0

  var runs = List<(Int?, Int)>()
  for party, row in plan.shares { runs.push((party, row[dish])) }
  runs.push((none, plan.spare[dish]))

  var pans = List<Pan>(), places = List<Int?>()
  for (owner, count) in runs {
    var left = count
    while left > 0 {
      if places.is_empty() and left / per_tray >= least_stack {
        pans.push(Pan { places: List.filled(per_tray, owner), copies: left / per_tray })
        left %= per_tray
        continue
      }

      places.push(owner)
      left -= 1
      if places.size == per_tray {
        pans.push(Pan { places: replace(edit places, []), copies: 1 })
      }
    }
  }

  pans
}

// A tray is wider than it's deep, and has even rows if its portions allow.
pub fn columns_for(per_tray: Int) -> Int {
  var least = 1
  while least * least * 3 < per_tray * 4 { least += 1 }
  for columns in least..=least + 2 {
    if per_tray % columns == 0 { return columns }
  }

  min(least, per_tray)
}
