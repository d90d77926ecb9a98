// Makes a new frame at a time between two recorded ones.
import ./frames { Column, Droplet, Float, Frame, Identity, Row, Time }
import ./gaps { Gap, Source }
import ./motion { Instant }
import ./plain

part proofs/blending

pub spec fn have_same_attributes(a: Frame, b: Frame) -> Bool {
  a.columns.size == b.columns.size
    and every c in 0..a.columns.size { a.columns[c].kind() == b.columns[c].kind() }
}

spec fn has_droplet(frame: Frame, identity: Identity) -> Bool {
  any droplet in frame.droplets { droplet.identity == identity }
}

// Whether a frame has this whole number, in this attribute, for this droplet.
spec fn was_recorded(frame: Frame, attribute: Int, identity: Identity, value: Int) -> Bool {
  frame.columns.get(attribute) is some(:ints(values)) and any row in 0..frame.droplets.size {
    frame.droplets[row].identity == identity and values.get(row) == value
  }
}

pub fn frame_at(gap: Gap, time: Time) -> Frame {
  require gap.earlier.time < time < gap.later.time
  require gap.earlier.columns.size == gap.later.columns.size

  claim result.time == time
  claim have_same_attributes(result, gap.earlier)
  claim result.rows() == plain.rows_between(
    gap.earlier.rows(),
    gap.later.rows(),
    time,
    Instant(gap.earlier.time, time, gap.later.time),
  )

  // Each droplet of the later frame is there from its birth on.
  claim every recorded in gap.later.droplets {
    if recorded.identity.birth <= time { has_droplet(result, recorded.identity) }
  }

  // Each droplet of the earlier frame lasts the whole gap, unless another is born with its number.
  claim every recorded in gap.earlier.droplets {
    has_droplet(result, recorded.identity) != gap.is_displaced(recorded.identity, time)
  }

  // Every whole number is the one that the earlier frame has for the same droplet. Only a droplet
  // that isn't in that frame gets the later frame's.
  claim every attribute in 0..result.columns.size {
    if result.columns[attribute] is :ints(values) {
      every row in 0..result.droplets.size {
        identity = result.droplets[row].identity
        if has_droplet(gap.earlier, identity) {
          was_recorded(gap.earlier, attribute, identity, values[row])
        } else {
          was_recorded(gap.later, attribute, identity, values[row])
        }
      }
    }
  }

  // Every row is worked out from the recorded rows of just one droplet, which is its own.
  claim every row in 0..result.droplets.size {
    any source: Source {
      gap.is_one_droplet(source)
        and gap.identity_of(source) == result.droplets[row].identity
        and is_made_from(gap, source, result, row)
    }
  }

  sources = gap.sources_at(time)
  instant = Instant(gap.earlier.time, time, gap.later.time)
  droplets = sources.map(source => droplet_from(gap, source, instant))
  columns = List.filled_by(gap.earlier.columns.size, attribute => {
    column_from(gap.earlier.columns[attribute], gap.later.columns[attribute], sources, instant)
  })

  frame = Frame(time, droplets, columns)
  prove every row in 0..sources.size { frame.row(row) == row_from(gap, sources[row], instant) } by {
    prove every c in 0..frame.columns.size {
      frame.columns[c].value_at(row) == row_from(gap, sources[row], instant).extras[c]
    }
  }

  proof sources_give_plain_rows(gap, sources, frame, instant)
  frame
}

// This names the rows itself, so that it would catch a wrong one in the functions below.
spec fn is_made_from(gap: Gap, source: Source, frame: Frame, row: Int) -> Bool {
  instant = Instant(gap.earlier.time, frame.time, gap.later.time)
  (earlier, later) = (gap.earlier, gap.later)
  match source {
    :both(i, j) => frame.droplets[row]
        == motion.between(earlier.droplets[i], later.droplets[j], instant)
      and every c in 0..frame.columns.size {
        if float_at(earlier, c, i) is some(from) and float_at(later, c, j) is some(to) {
          float_at(frame, c, row) == motion.mix(from, to, instant)
        }
      }
    :dying(i) => frame.droplets[row] == motion.coast(earlier.droplets[i], instant.since_earlier)
      and every c in 0..frame.columns.size { float_at(frame, c, row) == float_at(earlier, c, i) }
    :newborn(j) => frame.droplets[row] == motion.coast(later.droplets[j], -instant.until_later)
      and every c in 0..frame.columns.size { float_at(frame, c, row) == float_at(later, c, j) }
  }
}

spec fn float_at(frame: Frame, attribute: Int, row: Int) -> Float? {
  if frame.columns.get(attribute) is some(:floats(values)) { values.get(row) } else { none }
}

fn droplet_from(gap: Gap, source: Source, instant: Instant) -> Droplet {
  proved require gap.is_one_droplet(source)

  claim result.identity == gap.identity_of(source)

  match source {
    :both(i, j) => motion.between(gap.earlier.droplets[i], gap.later.droplets[j], instant)
    :dying(i) => motion.coast(gap.earlier.droplets[i], instant.since_earlier)
    :newborn(j) => motion.coast(gap.later.droplets[j], -instant.until_later)
  }
}

fn column_from(earlier: Column, later: Column, sources: [Source], instant: Instant) -> Column {
  match (earlier, later) {
    (:floats(from), :floats(to)) =>
      :floats(sources.map(source => float_from(from, to, source, instant)))
    (:ints(from), :ints(to)) => :ints(sources.map(source => int_from(from, to, source)))
    else => panic("every frame of a recording has the same attributes")
  }
}

fn float_from(earlier: [Float], later: [Float], source: Source, instant: Instant) -> Float {
  match source {
    :both(i, j) => motion.mix(earlier[i], later[j], instant)
    :dying(i) => earlier[i]
    :newborn(j) => later[j]
  }
}

// A whole number changes only at the frame that records the change, so that a count of bounces,
// say, never rises before the bounce.
fn int_from(earlier: [Int], later: [Int], source: Source) -> Int {
  match source {
    :both(i, _) | :dying(i) => earlier[i]
    :newborn(j) => later[j]
  }
}
