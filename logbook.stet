// Looks back over the rounds that have been reported. It's only for claims, and is never built.

import ./jump { noise_margin }
import ./orders { Order }
import ./trend { Reading, Trend }

// One round as the caller saw it: the order, what was reported, and what that was called.
// `rounds_left` is how many more the budgets allowed its point at the time.
pub data Entry { order: Order, reading: Reading, trend: Trend, rounds_left: Int }

pub spec fn first_since_load(log: [Entry]) -> Reading? {
  latest = try log.last()
  if latest.order.action.loads_start() {
    latest.reading
  } else {
    first_since_load(log[..log.size - 1])
  }
}

// The latest round has a larger error than the first one since a start was loaded, and an energy
// that's higher by over 1% of the jump size.
pub spec fn ends_worse_off(log: [Entry], jump_size: F64) -> Bool {
  log.last() is some(latest)
    and first_since_load(log) is some(first)
    and latest.reading.error > first.error
    and latest.reading.energy - first.energy > noise_margin(jump_size)
}

// At some time, one of the point's calculations was too slow.
pub spec fn was_too_slow(log: [Entry], point: Int, patience: Int, jump_size: F64) -> Bool {
  was_cut_off(log, point) or has_crept(log, point, patience, jump_size)
}

pub spec fn was_cut_off(log: [Entry], point: Int) -> Bool {
  latest = log.last() else return false
  (latest.order.point == point and is_cut_off(latest)) or was_cut_off(log[..log.size - 1], point)
}

pub spec fn has_crept(log: [Entry], point: Int, patience: Int, jump_size: F64) -> Bool {
  latest = log.last() else return false
  (latest.order.point == point and ends_creeping(log, patience, jump_size))
    or has_crept(log[..log.size - 1], point, patience, jump_size)
}

// A budget stopped a calculation that was progressing, or had settled with its check still to come.
spec fn is_cut_off(entry: Entry) -> Bool {
  entry.rounds_left == 0
    and (entry.trend is :progressing or (entry.trend is :settled and entry.order.step is not :full))
}

// The latest round was called stalled or oscillating while the error was falling. An oscillation
// doesn't count if the energy turned at least twice, by over 1% of the jump size.
pub spec fn ends_creeping(log: [Entry], patience: Int, jump_size: F64) -> Bool {
  latest = log.last() else return false
  ends_falling(log, patience) and match latest.trend {
    :stalled => true
    :oscillating => not swings(last_readings(log, patience), noise_margin(jump_size))
    else => false
  }
}

pub spec fn last_readings(log: [Entry], count: Int) -> [Reading] {
  log[max(log.size - max(count, 0), 0)..].map(entry => entry.reading)
}

// The energy turns at least twice in these readings, by more than the margin. This shares the code
// that counts the turns, so that's only tested. That code needs the limit on the size, which every
// real list meets.
spec fn swings(readings: [Reading], margin: F64) -> Bool {
  readings.size <= Size.max_items() and trend.swings_clearly(readings, margin)
}

// Each of the last `count` rounds, apart from their first, has a smaller error than the one before.
pub spec fn ends_falling(log: [Entry], count: Int) -> Bool {
  every i in 1..log.size {
    if i > log.size - count { log[i].reading.error < log[i - 1].reading.error }
  }
}

pub spec fn ends_with(log: [Entry], readings: [Reading]) -> Bool {
  readings.size <= log.size and every i, reading in readings {
    identical(reading, log[log.size - readings.size + i].reading)
  }
}
