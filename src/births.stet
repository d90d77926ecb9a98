// Finds a number that two neighboring frames give to droplets which would have been alive at once.
// No real reuse can do that, so it's most likely one droplet whose birth was recorded unevenly.
import ./frames { Frame, Identity, Time }

// A droplet that was born no more than this before the earlier frame counts as reusing its number.
const max_overlap = 1000

// A birth, and the time of the frame that records it.
pub data Sighting { birth: Time, time: Time }

pub data TwoBirths { number: Int, earlier: Sighting, later: Sighting }

Sighting is Shown {
  fn text(self) -> Text {
    "{frames.seconds_text(@birth)} s in the frame at {frames.seconds_text(@time)} s"
  }
}

TwoBirths is Shown {
  fn text(self) -> Text { "droplet {@number} has two births: {@earlier}, and {@later}" }
}

// Whether a droplet of a frame at this time, and one of the next frame, give a number two births.
// The limit is written out here, so that a slip in `max_overlap` can't change the claims too.
spec fn clash(first: Identity, time: Int, second: Identity) -> Bool {
  first.number == second.number and first.birth != second.birth and time - second.birth > 1000
}

// Who is in a frame. They're in order of number, since merging two lists is much quicker than
// looking each droplet up.
type Census { time: Time, identities: List<Identity> }
  claim every j in 0..@identities.size {
    every i in 0..j { @identities[i].number < @identities[j].number }
  }

spec fn Census.is_of(self, frame: Frame) -> Bool {
  @time == frame.time
    and (every droplet in frame.droplets { @identities.has(droplet.identity) })
    and every identity in @identities {
      any droplet in frame.droplets { droplet.identity == identity }
    }
}

fn Census.new(frame: Frame) -> Census {
  claim result.is_of(frame)

  var identities = frame.droplets.map(droplet => droplet.identity)
  identities.sort_by_int(identity => identity.number)
  Census { time: frame.time, identities }
}

fn find_two_births(earlier: Census, later: Census) -> TwoBirths? {
  claim (result is none) == every first in earlier.identities {
    every second in later.identities { not clash(first, earlier.time, second) }
  }

  var i = 0, j = 0
  while i < earlier.identities.size and j < later.identities.size {
    // A droplet that's been passed, in either frame, clashes with none in the other.
    invariant every a in 0..earlier.identities.size {
      every b in 0..later.identities.size {
        if a < i or b < j {
          not clash(earlier.identities[a], earlier.time, later.identities[b])
        }
      }
    }

    (first, second) = (earlier.identities[i], later.identities[j])
    if first.number == second.number
        and first.birth != second.birth
        and second.birth < earlier.time - max_overlap {
      return TwoBirths {
        number: first.number,
        earlier: Sighting { birth: first.birth, time: earlier.time },
        later: Sighting { birth: second.birth, time: later.time },
      }
    }

    if first.number <= second.number { i += 1 }
    if second.number <= first.number { j += 1 }
  }

  none
}

// Follows a recording's frames, in order of time.
pub type Checker { previous: Census? = none }

spec fn Checker.has_just_seen(self, frame: Frame) -> Bool {
  @previous is some(census) and census.is_of(frame)
}

pub fn Checker.new() -> Checker { Checker {} }

// Fails if this frame and the one before it give a number two births.
pub fn Checker.add(edit self, frame: Frame) {
  claim if succeeds { @has_just_seen(frame) }
  claim if old @previous is none { succeeds }
  claim every earlier: Frame {
    if (old self).has_just_seen(earlier) {
      succeeds == every first in earlier.droplets {
        every second in frame.droplets { not clash(first.identity, earlier.time, second.identity) }
      }
    }
  }

  census = Census(frame)
  if @previous is some(earlier) and find_two_births(earlier, census) is some(found) { fail found }
  @previous = census
}
