// Finds a number that two neighboring frames give to droplets which would have been alive at once.
// No real reuse can do that, so it's most likely one droplet whose birth was recorded unevenly.
import ./frames { Frame, Identity, Time }

// A droplet that was born no more than this before the earlier frame counts as reusing its number.
const max_overlap = 1000

// A birth, and the time of the frame that records it.
pub data Sighting { birth: Time, time: Time }

pub data TwoBirths { number: Int, earlier: Sighting, later: Sighting }

Sighting is Shown {
  fn text(self) -> Text {
    "{frames.seconds_text(@birth)} s in the frame at {frames.seconds_text(@time)} s"
  }
}

TwoBirths is Shown {
  fn text(self) -> Text { "droplet {@number} has two births: {@earlier}, and {@later}" }
}

// Who is in a frame. They're in order of number, since merging two lists is much quicker than
// looking each droplet up.
type Census { time: Time, identities: List<Identity> }

fn Census.new(frame: Frame) -> Census {
  var identities = frame.droplets.map(droplet => droplet.identity)
  identities.sort_by_int(identity => identity.number)
  Census { time: frame.time, identities }
}

fn find_two_births(earlier: Census, later: Census) -> TwoBirths? {
  var i = 0, j = 0
  while i < earlier.identities.size and j < later.identities.size {
    (first, second) = (earlier.identities[i], later.identities[j])
    if first.number == second.number
        and first.birth != second.birth
        and second.birth < earlier.time - max_overlap {
      return TwoBirths {
        number: first.number,
        earlier: Sighting { birth: first.birth, time: earlier.time },
        later: Sighting { birth: second.birth, time: later.time },
      }
    }

    if first.number <= second.number { i += 1 }
    if second.number <= first.number { j += 1 }
  }

  none
}

// Follows a recording's frames, in order of time.
pub type Checker { previous: Census? = none }

pub fn Checker.new() -> Checker { Checker {} }

// Fails if this frame and the one before it give a number two births.
pub fn Checker.add(edit self, frame: Frame) {
  census = Census(frame)
  if @previous is some(earlier) and find_two_births(earlier, census) is some(found) { fail found }
  @previous = census
}
