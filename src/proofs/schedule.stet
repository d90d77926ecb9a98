// Why a schedule's times rise: their exact values are at least a nanosecond apart, so they can't
// round to the same one. Those that may snap are further apart than two snaps can move them.
part of schedule

proof fn rate_times_rise(rate: Ratio, frame: Int) {
  require is_divisible(ticks_per_second, rate)

  claim rate_time(rate, frame) + snap_reach(rate) < rate_time(rate, frame + 1) - snap_reach(rate)
}

proof fn slowed_times_rise(old_times: [Time], factor: Ratio, index: Int) {
  require is_possible(old_times, :slowed(factor))
  require index >= 0 and is_inside(old_times, factor, (index + 1) * factor.denominator)

  spec position = index * factor.denominator
  claim is_inside(old_times, factor, position)
  claim nearest(scaled_time(old_times, factor, position), factor.numerator)
    < nearest(scaled_time(old_times, factor, position + factor.denominator), factor.numerator)

  moves_on(old_times, factor, position, factor.denominator)
}

proof fn is_not_past_the_end(old_times: [Time], factor: Ratio, position: Int) {
  require is_possible(old_times, :slowed(factor)) and is_inside(old_times, factor, position)

  claim old_times.last() is some(last)
    and nearest(scaled_time(old_times, factor, position), factor.numerator) <= last

  end = (old_times.size - 1) * factor.numerator
  moves_on(old_times, factor, position, end - position)
}

// A new frame may be several gaps after the one before it, so this adds up the steps between them.
proof fn moves_on(old_times: [Time], factor: Ratio, position: Int, steps: Int) {
  require is_possible(old_times, :slowed(factor))
  require position >= 0 and steps >= 0 and is_inside(old_times, factor, position + steps)

  claim (
    scaled_time(old_times, factor, position + steps) - scaled_time(old_times, factor, position)
  ) * factor.denominator >= steps * factor.numerator

  if steps > 0 {
    moves_on(old_times, factor, position, steps - 1)
    one_step(old_times, factor, position + steps - 1)
  }
}

proof fn one_step(old_times: [Time], factor: Ratio, position: Int) {
  require position >= 0 and is_inside(old_times, factor, position + 1)

  spec gap = position / factor.numerator
  claim gap + 1 < old_times.size
  claim scaled_time(old_times, factor, position + 1) - scaled_time(old_times, factor, position)
    == old_times[gap + 1] - old_times[gap]
}
