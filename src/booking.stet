// Chooses the year in which each collection is regrown. That's as late as there's room for it,
// since each regrowing costs variety.
import ./collection { Space }
import ./year { Year }

// Space in ten-thousandths, which may be far more than any field has.
pub type Need = i128 where it >= 0

pub data Request { regrow_by: Year, need: Need }

// `booked` has the needs so far in each of a collection's years, and the result is a position in
// it.
fn best_year(booked: [Need], need: Need, field: Space) -> Size {
  require not booked.is_empty()

  if booked.find_last_where(total => total + need <= field.units) is some(latest) { return latest }

  // A small planting is better than letting the seed die.
  least = booked.min()
  booked.find_last_where(total => total == least) else panic("some year has the least")
}

// Returns the year of each request.
pub fn book(requests: [Request], field: Space, from: Year) -> List<Year> {
  turns = requests.sorted_indexes((a, b) => (a.regrow_by, -a.need) < (b.regrow_by, -b.need))
  var years = List.filled(requests.size, from), booked = List<Need>()
  for at in turns {
    Request { regrow_by, need } = requests[at]
    last = max(Int(regrow_by) - Int(from), 0)
    booked.grow_to(last + 1, 0)
    wait = best_year(booked[..=last], need, field)
    booked[wait] += need
    years[at] = Year(Int(from) + wait)
  }

  years
}
