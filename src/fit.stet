// Measures how well the figures bear out a guess that one item is the total of some others.
//
// An item is a row or a column, and its lanes are the columns or rows that cross it, so the same
// code serves both directions.
import ./rounding { Range }
import ./sections

pub type Value =
  | known(Range)
  | small(Range)  // This is added like any part, but shows nothing as a total.
  | blank
  | unknown

// What the parts come to in one lane.
pub data Tally {
  reach: Range = rounding.exactly(0),
  hidden: Range = rounding.exactly(0),  // what the small figures add to `reach`
  least: i128 = i128.max_value(),
  most: i128 = i128.min_value(),
  largest: i128 = 0,  // the size of the largest part
  bulk: i128 = 0,     // the sum of the parts' sizes
  count: Int = 0,
  has_unknown: Bool = false,
}

pub fn Tally.add(edit self, value: Value, is_subtracted: Bool) {
  match value {
    :blank => {}
    :unknown => @has_unknown = true
    :known(range) | :small(range) => {
      part = if is_subtracted { range.negated() } else { range }
      @reach = @reach.plus(part)
      if value is :small(_) { @hidden = @hidden.plus(part) }
      @least = min(@least, part.low)
      @most = max(@most, part.high)
      @largest = max(@largest, part.printed.abs())
      @bulk += part.printed.abs()
      @count += 1
    }
  }
}

// Says whether the total lies between the smallest and largest parts, as an average would.
pub fn Tally.surrounds(self, total: Range) -> Bool {
  @count >= 2 and @least <= total.high and total.low <= @most
}

// The gap, as a fraction of the larger of the total and the parts.
pub fn Tally.distance(self, total: Range) -> F64 {
  scale = max(total.printed.abs(), @reach.printed.abs())
  if scale == 0 { return 0.0 }
  millionths = (total.printed - @reach.printed).abs().mul_div(1_000_000, scale, :floor)
    else panic("a gap is at most twice the scale")
  F64(Int(millionths)) / 1_000_000.0
}

// A total this close to its parts was probably meant to equal them.
pub const near = 0.1

// How unlikely it is that a match is chance, in bits. The largest part doesn't count, since a row
// that repeats another is no sign of a total.
fn Tally.evidence(self, total: Range) -> Int {
  is_exact = total.printed == @reach.printed
  width = (total.high - total.low) + if is_exact { 0 } else { @width_to_meet(total) }
  if width == 0 { return 0 }
  Int(min((@bulk - @largest) / width, Int.max_value())).bit_width()
}

// What small figures may hide only weakens a match that needs it.
fn Tally.width_to_meet(self, total: Range) -> i128 {
  (low, high) = (@reach.low - @hidden.low, @reach.high - @hidden.high)
  if low <= total.high and total.low <= high { high - low } else { @reach.high - @reach.low }
}

// Counts the lanes by what they show. One with an unknown figure, or only zeros, shows nothing.
pub data Fit {
  matches: Int = 0,
  misses: Int = 0,
  averages: Int = 0,        // These are far from the sum, and could be averages.
  overshoots: Int = 0,      // The parts come to too much in these.
  zeros: Int = 0,           // These hold only zeros.
  section_shares: Int = 0,  // The parts are taken for shares of the total in these.
  evidence: Int = 0,
  distance: F64 = 0.0,  // This is the worst miss's.
}

// A lane that's known to hold rates counts if it adds up, and is passed over if it averages. So
// is one that holds section shares. Those speak for a layout even if they add up as well.
pub fn measure(
  totals: [Value],
  tallies: [Tally],
  rate_lanes: [Bool],
  may_be_a_section: Bool = false,
) -> Fit {
  var fit = Fit {}
  for lane, tally in tallies {
    :known(total) = totals[lane] else continue
    if tally.has_unknown or tally.count == 0 { continue }
    if total.printed == 0 and tally.bulk == 0 {
      fit.zeros += 1
      continue
    }

    // It isn't known yet which lanes hold percentages, and amounts can make 100 by chance. So the
    // lane has to be marked as rates, or another has to add up.
    are_section_shares = may_be_a_section
      and sections.could_be_shares(total, tally.reach)
      and (rate_lanes[lane] or adds_up_anywhere(totals, tallies))
    if are_section_shares { fit.section_shares += 1 }
    if total.overlaps(tally.reach) {
      fit.matches += 1
      fit.evidence += tally.evidence(total)
      continue
    }

    if are_section_shares { continue }
    if tally.reach.low > total.high { fit.overshoots += 1 }
    if tally.surrounds(total) and rate_lanes[lane] { continue }
    distance = tally.distance(total)
    if tally.surrounds(total) and distance > near {
      fit.averages += 1
    } else {
      fit.misses += 1
      fit.distance = max(fit.distance, distance)
    }
  }

  fit
}

fn adds_up_anywhere(totals: [Value], tallies: [Tally]) -> Bool {
  tallies.size.any_below(lane => {
    totals[lane] is :known(total)
      and total.printed != 0
      and not tallies[lane].has_unknown
      and total.overlaps(tallies[lane].reach)
  })
}

// One short match could be chance, so a tie with a distant miss needs this much evidence.
const tie_bits = 4

// Says whether the figures agree with a total that the layout suggests.
pub fn Fit.confirms(self) -> Bool {
  @matches > @misses
    or (@matches == @misses and @matches > 0 and (@is_near_miss() or @evidence >= tie_bits))
}

pub fn Fit.is_near_miss(self) -> Bool { @misses > 0 and @distance <= near }

pub fn Fit.shows_nothing(self) -> Bool { @matches + @misses + @averages == 0 }

// A misprint is taken to be about as surprising as a match of this many bits.
const bits_per_miss = 8

// The weight of the figures alone.
pub fn Fit.strength(self) -> Int { @evidence - bits_per_miss * (@misses + @averages) }
