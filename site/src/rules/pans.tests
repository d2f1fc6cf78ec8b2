import ./serving_helpers { offer, party }
import ./matching { best_serving }

expect [1, 2, 6, 8, 10, 12, 13, 24].map(size => columns_for(size)) == [1, 2, 3, 4, 5, 4, 5, 6]

type Small = Int where 1 <= it <= 12

test "every portion is drawn once, in whole trays" (a: u8, b: u8, per_tray: Small, trays: u8) {
  plan = best_serving([party(a), party(b)], [offer(per_tray * trays)])
  pans = pans_of(plan, 0, per_tray)
  expect pans.all(pan => pan.places.size == per_tray) and pans.sum(pan => pan.copies) == trays
  for at, row in plan.shares {
    expect pans.sum(pan => pan.copies * pan.places.count(place => place == at)) == row[0]
  }
}
