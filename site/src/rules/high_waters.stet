// Finds the high waters in a run of levels, and pairs the observed ones with the predicted ones.
import ./clock { hour }
import ./record { Reading, is_gap, is_in_order, is_unbroken, position_from }

// A high water tops everything this near to it, which rules out ripples and double crests.
pub const crest_width = 3 * hour

// It also needs unbroken readings for this long on each side. The last reading before a gauge
// fails isn't a high water.
const least_cover = hour

// Half a day and a little, so that a storm that peaks at low water has a partner even where there's
// just one tide a day.
pub const reach = 13 * hour

// The specs below spell their figures out, so that a slip in a constant breaks a proof. In minutes,
// 180 is the `crest_width`, 60 is the `least_cover`, and 780 is the `reach`.

// No reading within three hours is higher, and none that's as high comes earlier.
pub spec fn tops_its_neighbors(crest: Reading, readings: [Reading]) -> Bool {
  tops_earlier(crest, readings) and tops_later(crest, readings)
}

spec fn tops_earlier(crest: Reading, readings: [Reading]) -> Bool {
  every other in readings {
    if crest.minute - 180 <= other.minute < crest.minute { other.level < crest.level }
  }
}

spec fn tops_later(crest: Reading, readings: [Reading]) -> Bool {
  every other in readings {
    if crest.minute < other.minute <= crest.minute + 180 { other.level <= crest.level }
  }
}

// The gauge was running, with no gap, from an hour before until an hour after.
pub spec fn is_well_seen(crest: Reading, readings: [Reading]) -> Bool {
  is_unbroken(readings, crest.minute - 60, crest.minute + 60)
}

pub fn find(readings: [Reading]) -> List<Reading> {
  proved require is_in_order(readings)
  claim is_in_order(result) and result.all(crest => readings.has(crest))
  claim every crest in result {
    tops_its_neighbors(crest, readings) and is_well_seen(crest, readings)
  }

  claim every reading in readings {
    if tops_its_neighbors(reading, readings) and is_well_seen(reading, readings) {
      result.has(reading)
    }
  }

  // A flat or a double top is never counted as two high waters.
  claim every i in 1..result.size { result[i].minute - result[i - 1].minute > 180 }

  var crests = List<Reading>()
  for i, reading in readings {
    if tops_side(readings, i, -1) and tops_side(readings, i, 1) { crests.push(reading) }
  }

  crests
}

// Looks one way from a reading. Of a flat top, only the first reading counts.
fn tops_side(readings: [Reading], at: Int, direction: Int) -> Bool {
  proved require is_in_order(readings) and 0 <= at < readings.size and direction.abs() == 1
  spec minute = readings[at].minute
  claim if direction < 0 {
    result == (tops_earlier(readings[at], readings) and is_unbroken(readings, minute - 60, minute))
  } else {
    result == (tops_later(readings[at], readings) and is_unbroken(readings, minute, minute + 60))
  }

  crest = readings[at]
  var last = at, is_covered = false
  while readings.get(last + direction) is some(other) {
    invariant 0 <= last < readings.size and if direction < 0 { last <= at } else { at <= last }
    invariant is_covered == (distance(crest, readings[last]) >= least_cover)
    invariant every i in last..at { readings[i].level < crest.level }
    invariant every i in at..=last { readings[i].level <= crest.level }
    invariant if direction < 0 {
      is_unbroken(readings, max(readings[last].minute, minute - 60), minute)
    } else {
      is_unbroken(readings, minute, min(readings[last].minute, minute + 60))
    }

    (near, far) = (min(last, last + direction), max(last, last + direction))
    if not is_covered and is_gap(readings[near], readings[far]) { return false }
    if distance(crest, other) > crest_width { break }
    if other.level > crest.level or (other.level == crest.level and direction < 0) { return false }
    is_covered = distance(crest, other) >= least_cover
    last += direction
  }

  is_covered
}

pub fn distance(a: Reading, b: Reading) -> Int {
  claim result == max(a.minute, b.minute) - min(a.minute, b.minute)

  (a.minute - b.minute).abs()
}

pub data Pair { observed: Reading, predicted: Reading }

// The skew surge: how much higher the high water was than predicted, whenever each of them came.
pub fn Pair.surge(self) -> Int {
  claim @predicted.level + result == @observed.level

  @observed.level - @predicted.level
}

// No high water, observed or predicted, is in two pairs, and no two pairs cross.
pub spec fn is_one_to_one(pairs: [Pair]) -> Bool {
  every later in 0..pairs.size {
    every earlier in 0..later {
      pairs[earlier].observed.minute < pairs[later].observed.minute
        and pairs[earlier].predicted.minute < pairs[later].predicted.minute
    }
  }
}

// Each observed high water goes to the nearest predicted one within reach. If several go to the
// same one, the highest gets it.
pub fn pair_up(observed: [Reading], predicted: [Reading]) -> List<Pair> {
  proved require is_in_order(observed) and is_in_order(predicted)
  claim is_one_to_one(result)
  claim every pair in result {
    observed.has(pair.observed) and is_partner(pair.predicted, pair.observed, predicted)
  }

  // A storm's worst water is never passed over for a lower crest, or for one of another tide.
  claim every crest in observed {
    every partner in predicted {
      if is_partner(partner, crest, predicted) {
        result.any(pair => pair.predicted == partner and pair.observed.level >= crest.level)
      }
    }
  }

  var pairs = List<Pair>()
  for i, crest in observed {
    invariant every pair in pairs {
      observed[..i].has(pair.observed) and is_partner(pair.predicted, pair.observed, predicted)
    }

    partner = partner_for(crest, predicted) else continue
    pair = Pair { observed: crest, predicted: partner }
    if pairs.last() is some(last) and last.predicted == partner {
      if crest.level > last.observed.level { pairs[pairs.size - 1] = pair }
    } else {
      pairs.push(pair)
    }
  }

  pairs
}

// It's the nearest of the predicted high waters, or the earlier of two that tie, and is in reach.
pub spec fn is_partner(partner: Reading, crest: Reading, predicted: [Reading]) -> Bool {
  predicted.has(partner) and distance(partner, crest) <= 780 and predicted.all(other => {
    (distance(partner, crest), partner.minute) <= (distance(other, crest), other.minute)
  })
}

fn partner_for(crest: Reading, predicted: [Reading]) -> Reading? {
  proved require is_in_order(predicted)
  claim if result is some(partner) { is_partner(partner, crest, predicted) }
  claim if result is none { predicted.all(it => distance(it, crest) > reach) }

  next = position_from(predicted, crest.minute)
  neighbors = predicted[max(next - 1, 0)..min(next + 1, predicted.size)]
  nearest = try neighbors.min_by(it => distance(it, crest))
  if distance(nearest, crest) <= reach { nearest } else { none }
}
