// Why `frame_at` agrees with plain.stet.
part of blending

spec fn row_from(gap: Gap, source: Source, instant: Instant) -> Row {
  require gap.is_one_droplet(source)

  match source {
    :both(i, j) => plain.blended(gap.earlier.row(i), gap.later.row(j), instant)
    :dying(i) => plain.coasted(gap.earlier.row(i), instant.since_earlier)
    :newborn(j) => plain.coasted(gap.later.row(j), -instant.until_later)
  }
}

// A frame has no number twice, so a search for one can only find one row.
proof fn finds_row(frame: Frame, index: Int) {
  require 0 <= index < frame.droplets.size

  claim plain.with_number(frame.rows(), frame.row(index).number()) == frame.row(index)

  prove frame.rows()[index] == frame.row(index)
}

proof fn finds_numbers(frame: Frame, number: Int) {
  claim (plain.with_number(frame.rows(), number) is not none) == gaps.has_number(frame, number)
}

proof fn holder_is_carried_on(gap: Gap, index: Int, source: Source, time: Time, instant: Instant) {
  require 0 <= index < gap.earlier.droplets.size and gap.is_holder(source, index, time)

  spec from = gap.earlier.row(index)
  claim row_from(gap, source, instant)
    == plain.carried_on(from, plain.with_number(gap.later.rows(), from.number()), time, instant)

  if source is :both(_, j) | :newborn(j) { finds_row(gap.later, j) }
}

proof fn arrivals_are_newcomers(gap: Gap, count: Int, time: Time) {
  require 0 <= count <= gap.later.droplets.size

  claim gap.arrivals(count, time).map(j => gap.later.row(j))
    == plain.newcomers(gap.earlier.rows(), gap.later.rows()[..count], time)

  if count > 0 {
    arrivals_are_newcomers(gap, count - 1, time)
    finds_numbers(gap.earlier, gap.later.row(count - 1).number())
    prove gap.later.rows()[..count] == gap.later.rows()[..count - 1] + [gap.later.row(count - 1)]
  }
}

proof fn sources_give_plain_rows(gap: Gap, sources: [Source], made: Frame, instant: Instant) {
  require gap.are_in_order(sources, made.time) and sources.size == made.droplets.size
  require every i, source in sources {
    gap.is_one_droplet(source) and made.row(i) == row_from(gap, source, instant)
  }

  claim made.rows() == plain.rows_between(gap.earlier.rows(), gap.later.rows(), made.time, instant)

  rows = plain.rows_between(gap.earlier.rows(), gap.later.rows(), made.time, instant)
  count = gap.earlier.droplets.size
  arrivals_are_newcomers(gap, gap.later.droplets.size, made.time)
  prove every i in 0..count { made.row(i) == rows[i] } by {
    holder_is_carried_on(gap, i, sources[i], made.time, instant)
  }

  prove every i in count..sources.size { made.row(i) == rows[i] }
}
