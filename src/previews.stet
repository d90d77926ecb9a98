// `retime` thins the old frames and then blends them, which is quicker than the other way round.
// This proves that it makes no difference. None of it runs.
import ./floor { Floor, lifted }
import ./frames { Frame, Row, Time }
import ./motion { Instant }
import ./plain
import ./retimer { is_written }
import ./thinning { Fraction, is_kept, is_thinned, thinned }

// With any floor or none, each frame of a preview has just the full frame's chosen droplets, in the
// same order and with the same values. `retime` is proved to write only frames like these.
pub proof fn is_part_of_the_full_result(
  full: Frame,
  preview: Frame,
  earlier: Frame?,
  later: Frame,
  thin_earlier: Frame?,
  thin_later: Frame,
  fraction: Fraction,
  optional_floor: Floor?,
) {
  require is_thinned(thin_later, later, fraction)
  require earlier is not some(whole)
    or (thin_earlier is some(kept) and is_thinned(kept, whole, fraction))
  require is_written(full, earlier, later, optional_floor)
  require is_written(preview, thin_earlier, thin_later, optional_floor)
    and preview.time == full.time

  claim preview.rows() == thinned(full.rows(), fraction)

  if earlier is some(whole) and full.time != later.time {
    instant = Instant(whole.time, full.time, later.time)
    either_order(whole.rows(), later.rows(), full.time, instant, fraction)
    if optional_floor is some(floor) and thin_earlier is some(kept) {
      rows = plain.rows_between(whole.rows(), later.rows(), full.time, instant)
      lifts_each_row(full, whole, later, floor)
      lifts_each_row(preview, kept, thin_later, floor)
      lifting_keeps_the_choice(rows, floor, fraction)
    }
  }
}

spec fn lifted_rows(rows: [Row], floor: Floor) -> List<Row> {
  rows.map(row => Row { ..row, droplet: lifted(row.droplet, floor) })
}

proof fn lifts_each_row(made: Frame, earlier: Frame, later: Frame, floor: Floor) {
  require earlier.time < made.time < later.time and is_written(made, earlier, later, floor)

  spec instant = Instant(earlier.time, made.time, later.time)
  claim made.rows()
    == lifted_rows(plain.rows_between(earlier.rows(), later.rows(), made.time, instant), floor)
}

proof fn lifting_keeps_the_choice(rows: [Row], floor: Floor, fraction: Fraction) {
  claim lifted_rows(thinned(rows, fraction), floor) == thinned(lifted_rows(rows, floor), fraction)

  if not rows.is_empty() {
    lifting_keeps_the_choice(rows[..rows.size - 1], floor, fraction)
  }
}

proof fn either_order(
  earlier: [Row],
  later: [Row],
  time: Time,
  instant: Instant,
  fraction: Fraction,
) {
  claim plain.rows_between(thinned(earlier, fraction), thinned(later, fraction), time, instant)
    == thinned(plain.rows_between(earlier, later, time, instant), fraction)

  old_numbers(earlier, later, time, instant, fraction)
  new_numbers(earlier, later, time, instant, fraction)
}

// This is why the choice mustn't depend on the birth: a kept droplet's heir has to be kept too.
proof fn kept_number_is_found(rows: [Row], number: Int, fraction: Fraction) {
  require Int.min_value() <= number <= Int.max_value() and is_kept(number, fraction)

  claim plain.with_number(thinned(rows, fraction), number) == plain.with_number(rows, number)

  if not rows.is_empty() {
    kept_number_is_found(rows[..rows.size - 1], number, fraction)
  }
}

proof fn old_numbers(
  earlier: [Row],
  later: [Row],
  time: Time,
  instant: Instant,
  fraction: Fraction,
) {
  claim plain.holders(thinned(earlier, fraction), thinned(later, fraction), time, instant)
    == thinned(plain.holders(earlier, later, time, instant), fraction)

  if earlier.last() is some(last) {
    old_numbers(earlier[..earlier.size - 1], later, time, instant, fraction)
    if is_kept(last.number(), fraction) { kept_number_is_found(later, last.number(), fraction) }
  }
}

proof fn new_numbers(
  earlier: [Row],
  later: [Row],
  time: Time,
  instant: Instant,
  fraction: Fraction,
) {
  claim plain.traced_back(
    plain.newcomers(thinned(earlier, fraction), thinned(later, fraction), time),
    instant,
  ) == thinned(plain.traced_back(plain.newcomers(earlier, later, time), instant), fraction)

  if later.last() is some(last) {
    new_numbers(earlier, later[..later.size - 1], time, instant, fraction)
    if is_kept(last.number(), fraction) { kept_number_is_found(earlier, last.number(), fraction) }
  }
}
