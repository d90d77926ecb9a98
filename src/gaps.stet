// Follows droplets across the gap between two neighboring frames, and decides which of them exist
// at a time inside it. Nothing here looks at a droplet's position or attributes.
import ./frames { Frame, Identity, Time }

// The rows that a droplet of a new frame is made from.
pub type Source =
  | both(Size, Size)  // It's in the earlier frame and in the later one.
  | dying(Size)       // It's only in the earlier frame.
  | newborn(Size)     // It's only in the later frame.

pub type Gap {
  pub readonly earlier: read Frame,
  pub readonly later: read Frame,
  heirs: List<Size?>,     // For each earlier row, the later row that has its number.
  newcomers: List<Size>,  // The later rows whose numbers aren't in the earlier frame.
}
  claim are_heirs(@heirs, @earlier, @later)
  claim are_newcomers(@newcomers, @earlier, @later)

spec fn number_at(frame: Frame, row: Int) -> Int { frame.droplets[row].identity.number }

pub spec fn has_number(frame: Frame, number: Int) -> Bool {
  any droplet in frame.droplets { droplet.identity.number == number }
}

spec fn are_heirs(heirs: [Size?], earlier: Frame, later: Frame) -> Bool {
  heirs.size == earlier.droplets.size and every i in 0..heirs.size {
    match heirs[i] {
      some(j) => j < later.droplets.size and number_at(later, j) == number_at(earlier, i)
      none => not has_number(later, number_at(earlier, i))
    }
  }
}

spec fn are_newcomers(rows: [Size], earlier: Frame, later: Frame) -> Bool {
  (every j in rows {
    j < later.droplets.size and not has_number(earlier, number_at(later, j))
  })
    and (every j in 0..later.droplets.size {
      has_number(earlier, number_at(later, j)) or rows.has(j)
    })
    and rows.strictly_sorted((a, b) => a < b)
    and rows == range_list(0, later.droplets.size).filter(j => is_new(j, earlier, later))
}

spec fn is_new(row: Int, earlier: Frame, later: Frame) -> Bool {
  later.droplets.get(row) is some(droplet) and not has_number(earlier, droplet.identity.number)
}

pub fn Gap.new(earlier: Frame, later: Frame) -> Gap {
  claim identical(result.earlier, earlier) and identical(result.later, later)

  heirs = find_numbers(earlier, later)
  Gap { earlier, later, heirs, newcomers: unclaimed_rows(heirs, later.droplets.size) }
}

// For each droplet of `earlier`, returns the row of `later` that has its number.
fn find_numbers(earlier: Frame, later: Frame) -> List<Size?> {
  claim are_heirs(result, earlier, later)

  var rows = Map<Int, Size>()
  for row, droplet in later.droplets { rows[droplet.identity.number] = row }

  earlier.droplets.map(droplet => rows.get(droplet.identity.number))
}

// Returns the rows below `count` that aren't anyone's heir.
fn unclaimed_rows(heirs: [Size?], count: Size) -> List<Size> {
  claim every row in result { row < count and not heirs.has(row) }
  claim every row in 0..count { heirs.has(row) or result.has(row) }
  claim result.strictly_sorted((a, b) => a < b)
  claim result == range_list(0, count).filter(row => not heirs.has(row))

  var is_claimed = List.filled(count, false)
  for done, heir in heirs {
    invariant every row in 0..count { is_claimed[row] == heirs[..done].has(row) }

    if heir is some(row) { is_claimed[row] = true }
  }

  var rows = List<Size>()
  for row in 0..count {
    if not is_claimed[row] { rows.push(row) }
  }

  rows
}

pub spec fn Gap.identity_of(self, source: Source) -> Identity {
  match source {
    :both(i, _) | :dying(i) => @earlier.droplets[i].identity
    :newborn(j) => @later.droplets[j].identity
  }
}

// Whether a source has all of one droplet's rows, and nobody else's.
pub spec fn Gap.is_one_droplet(self, source: Source) -> Bool {
  match source {
    :both(i, j) => i < @earlier.droplets.size
      and j < @later.droplets.size
      and @earlier.droplets[i].identity == @later.droplets[j].identity
    :dying(i) => i < @earlier.droplets.size
      and every other in @later.droplets { other.identity != @earlier.droplets[i].identity }
    :newborn(j) => j < @later.droplets.size
      and every other in @earlier.droplets { other.identity != @later.droplets[j].identity }
  }
}

// Whether the later frame has another droplet with this one's number, born by this time.
pub spec fn Gap.is_displaced(self, identity: Identity, time: Time) -> Bool {
  any other in @later.droplets {
    other.identity.number == identity.number
      and other.identity.birth != identity.birth
      and other.identity.birth <= time
  }
}

// Whether a source is the droplet that has an earlier row's number at this time.
pub spec fn Gap.is_holder(self, source: Source, row: Int, time: Time) -> Bool {
  require 0 <= row < @earlier.droplets.size

  @is_one_droplet(source) and match source {
    :both(i, _) => i == row
    :dying(i) => i == row and not @is_displaced(@identity_of(source), time)
    :newborn(j) => number_at(@later, j) == number_at(@earlier, row) and is_born(@later, j, time)
  }
}

spec fn is_born(frame: Frame, row: Int, time: Time) -> Bool {
  frame.droplets.get(row) is some(droplet) and droplet.identity.birth <= time
}

// Those of the first `count` later rows that have new numbers, and are born by this time.
pub spec fn Gap.arrivals(self, count: Int, time: Time) -> List<Int> {
  claim every row in result { 0 <= row < @later.droplets.size }

  range_list(0, count)
    .filter(j => is_new(j, @earlier, @later))
    .filter(j => is_born(@later, j, time))
}

pub spec fn Gap.are_in_order(self, sources: [Source], time: Time) -> Bool {
  count = @earlier.droplets.size
  arrivals = @arrivals(@later.droplets.size, time)
  sources.size == count + arrivals.size
    and (every row in 0..count { @is_holder(sources[row], row, time) })
    and every row in count..sources.size {
      sources[row] is :newborn(j) and j == arrivals[row - count]
    }
}

// Returns the droplets that exist at a time inside the gap. They're in the earlier frame's order,
// followed by those with new numbers.
pub fn Gap.sources_at(self, time: Time) -> List<Source> {
  require @earlier.time < time < @later.time

  claim @are_in_order(result, time)
  claim every source in result {
    @is_one_droplet(source) and @identity_of(source).birth <= time
  }

  claim every a in 0..result.size {
    every b in 0..a {
      @identity_of(result[a]).number != @identity_of(result[b]).number
    }
  }

  // Each droplet of the later frame is there from its birth on.
  claim every droplet in @later.droplets {
    if droplet.identity.birth <= time {
      any source in result { @identity_of(source) == droplet.identity }
    }
  }

  // Each droplet of the earlier frame is there until another is born with its number.
  claim every droplet in @earlier.droplets {
    (any source in result { @identity_of(source) == droplet.identity })
      != @is_displaced(droplet.identity, time)
  }

  var sources = List.filled_by(@heirs.size, row => @holder_of_number(row, time))
  for done, row in @newcomers {
    invariant every k in @heirs.size..sources.size {
      sources[k] is :newborn(j)
        and @newcomers[..done].has(j)
        and @later.droplets[j].identity.birth <= time
    }

    invariant every j in @newcomers[..done] {
      if @later.droplets[j].identity.birth <= time { sources.has(:newborn(j)) }
    }

    spec arrived = @newcomers[..done].filter(j => is_born(@later, j, time))

    invariant sources.size == @heirs.size + arrived.size
    invariant every k in @heirs.size..sources.size {
      sources[k] == :newborn(arrived[k - @heirs.size])
    }

    if @later.droplets[row].identity.birth <= time { sources.push(:newborn(row)) }
  }

  prove every row, heir in @heirs {
    if heir is some(j) and is_born(@later, j, time) {
      @identity_of(sources[row]) == @later.droplets[j].identity
    }
  }

  prove every j in 0..@later.droplets.size { @heirs.has(j) or @newcomers.has(j) }
  sources
}

// Returns the droplet that has an earlier row's number at this time.
fn Gap.holder_of_number(self, row: Size, time: Time) -> Source {
  require row < @heirs.size

  claim @is_one_droplet(result) and @identity_of(result).number == number_at(@earlier, row)
  claim @is_holder(result, row, time)

  heir = @heirs[row] else return :dying(row)
  birth = @later.droplets[heir].identity.birth
  if birth == @earlier.droplets[row].identity.birth { return :both(row, heir) }

  // The number was reused, so the first droplet is gone by the time that the second is born.
  if birth <= time { :newborn(heir) } else { :dying(row) }
}
