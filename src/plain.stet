// Says exactly what a frame inside a gap holds, in the slowest and plainest way. None of this runs:
// `blending.frame_at` is proved to agree with it. The two share only the formulas in motion.stet.
import ./frames { Row, Time, Value }
import ./motion { Instant }

// Each number of the earlier frame keeps its place, and those that are new come after them.
pub spec fn rows_between(earlier: [Row], later: [Row], time: Time, instant: Instant) -> List<Row> {
  holders(earlier, later, time, instant) + traced_back(newcomers(earlier, later, time), instant)
}

pub spec fn holders(earlier: [Row], later: [Row], time: Time, instant: Instant) -> List<Row> {
  earlier.map(row => carried_on(row, with_number(later, row.number()), time, instant))
}

pub spec fn traced_back(rows: [Row], instant: Instant) -> List<Row> {
  rows.map(row => coasted(row, -instant.until_later))
}

pub spec fn with_number(rows: [Row], number: Int) -> Row? {
  claim match result {
    some(found) => found.number() == number and rows.has(found)
    none => every row in rows { row.number() != number }
  }

  last = try rows.last()
  if last.number() == number { last } else { with_number(rows[..rows.size - 1], number) }
}

pub spec fn newcomers(earlier: [Row], later: [Row], time: Time) -> List<Row> {
  later.filter(row => row.birth() <= time and with_number(earlier, row.number()) is none)
}

// What becomes of an earlier row, given the later one that has its number.
pub spec fn carried_on(from: Row, heir: Row?, time: Time, instant: Instant) -> Row {
  claim if heir is not some(to) or to.number() == from.number() { result.number() == from.number() }

  match heir {
    some(to) if to.droplet.identity == from.droplet.identity => blended(from, to, instant)
    some(to) if to.birth() <= time => coasted(to, -instant.until_later)
    else => coasted(from, instant.since_earlier)
  }
}

pub spec fn blended(from: Row, to: Row, instant: Instant) -> Row {
  require from.droplet.identity == to.droplet.identity

  extras = range_list(0, from.extras.size).map(i => match (from.extras[i], to.extras.get(i)) {
    (:float(a), some(:float(b))) => Value.float(motion.mix(a, b, instant))
    else => from.extras[i]
  })

  Row { droplet: motion.between(from.droplet, to.droplet, instant), extras }
}

pub spec fn coasted(row: Row, seconds: F64) -> Row {
  Row { ..row, droplet: motion.coast(row.droplet, seconds) }
}
