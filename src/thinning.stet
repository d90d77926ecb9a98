// Keeps a stable fraction of the droplets.
//
// The choice depends on nothing but a droplet's number, so it's the same in every frame and every
// run. Leaving the birth out keeps all of a number's droplets together. That lets the old frames be
// thinned before they're blended, as previews.stet proves.
import splitmix
import ./frames { Column, Frame, Row }

pub type Fraction = Decimal(9) where 0 <= it <= 1, "has to be from 0 to 1"

pub fn is_kept(number: Int, fraction: Fraction) -> Bool {
  // The offset is there because mixing leaves 0 as it is, which would put it in every preview.
  rank = splitmix.mix(u64.wrap(number) +% 0x9e37_79b9_7f4a_7c15) % 1_000_000_000
  Int(rank) < fraction.units
}

pub proof fn lighter_previews_are_parts_of_heavier(number: Int, light: Fraction, heavy: Fraction) {
  require light <= heavy

  claim if is_kept(number, light) { is_kept(number, heavy) }
  claim is_kept(number, 1) and not is_kept(number, 0)
}

pub fn thin(take frame: Frame, fraction: Fraction) -> Frame {
  claim result.time == old frame.time
  claim if fraction == 1 { identical(result, old frame) }

  // It keeps just the chosen droplets, in their order and with all of their values.
  claim result.rows() == thinned((old frame).rows(), fraction)

  // If no droplet is kept, there's no row to show that the frame still has its attributes.
  claim result.columns.size == old frame.columns.size

  if fraction == 1 { return frame }
  rows = kept_rows(frame, fraction)
  droplets = rows.map(row => frame.droplets[row])
  Frame(frame.time, droplets, frame.columns.map(column => pick(column, rows)))
}

pub spec fn thinned(rows: [Row], fraction: Fraction) -> List<Row> {
  rows.filter(row => is_kept(row.droplet.identity.number, fraction))
}

pub spec fn is_thinned(kept: Frame, whole: Frame, fraction: Fraction) -> Bool {
  kept.time == whole.time and kept.rows() == thinned(whole.rows(), fraction)
}

fn kept_rows(frame: Frame, fraction: Fraction) -> List<Size> {
  claim every row in result { row < frame.droplets.size }
  claim result.map(row => frame.row(row)) == thinned(frame.rows(), fraction)

  var rows = List<Size>()
  for row, droplet in frame.droplets {
    invariant rows.map(kept => frame.row(kept)) == thinned(frame.rows()[..row], fraction)

    if is_kept(droplet.identity.number, fraction) { rows.push(row) }
  }

  rows
}

fn pick(column: Column, rows: [Size]) -> Column {
  match column {
    :floats(values) => :floats(rows.map(row => values[row]))
    :ints(values) => :ints(rows.map(row => values[row]))
  }
}
