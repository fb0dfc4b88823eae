// Yearly outage in whole seconds, and how it compares with an availability target.
import ./units { Availability, Hundredths, Percent }

pub const year = 365 * 24 * 60 * 60
const full_availability = 10_000_000  // This is 100 %, in the steps of a Percent.

pub type Seconds = Int where 0 <= it <= year

// Rounds up, so that rounding never flatters a hop. With a thin margin the propagation formulas can
// give more than 1, which means all year.
pub fn from_fraction_of_year(fraction: F64) -> Seconds {
  if fraction >= 1 { return year }
  (fraction * F64(year)).ceil().to_int(0, year) else panic("a fraction of the year is a number")
}

// How many times less multipath outage a hop has with diversity than without.
pub type Improvement = Hundredths where 1 <= it <= 200

// Keeps what the formulas give between 1 and 200, and rounds it to the nearest hundredth.
pub fn to_improvement(factor: F64) -> Improvement {
  // Round entries can give an exact tie, such as 18.525, which a float may miss by a hair. Rounding
  // that error off first makes a tie go up, as it does by hand.
  fine = FineFactor.from_float(factor.clamp(1, 200), :half_up) else panic("it is a number")
  rounded = Hundredths.from_decimal(fine, :half_up) else panic("it is at most 200")
  Improvement.of(rounded) else panic("it has been kept in range")
}

type FineFactor = Decimal(11)

// The multipath outage that is left with diversity.
pub fn protect(unprotected: Seconds, improvement: Improvement) -> Seconds {
  // It is their quotient, rounded up.
  claim (result - 1) * improvement.units < unprotected * 100 <= result * improvement.units

  // It's never more than without diversity, and never less than a 200th of that.
  claim result <= unprotected <= 200 * result

  (unprotected * 100).ceil_div(improvement.units)
}

// Less unprotected outage and a larger improvement, which more power gives, never add outage.
pub proof fn better_parts_never_hurt(
  unprotected: Seconds,
  improvement: Improvement,
  less: Seconds,
  larger: Improvement,
) {
  claim if less <= unprotected and larger >= improvement {
    protect(less, larger) <= protect(unprotected, improvement)
  }
}

// The time in which both causes would have the hop down at once, if they are independent. It is
// rounded down, so that the combined outage is rounded up.
pub fn overlap(rain: Seconds, multipath: Seconds) -> Seconds {
  claim result * year <= rain * multipath < (result + 1) * year

  rain * multipath / year
}

// The time in which either cause has the hop down, with each second counted once.
pub fn combine(rain: Seconds, multipath: Seconds) -> Seconds {
  claim max(rain, multipath) <= result <= min(rain + multipath, 31_536_000)

  // The hop is up just when it escapes both.
  claim year - result == (year - rain) * (year - multipath) / year

  rain + multipath - overlap(rain, multipath)
}

// More of either outage never makes the hop look better.
pub proof fn worse_parts_never_help(rain: Seconds, multipath: Seconds, worse: Seconds) {
  claim if worse >= rain { combine(worse, multipath) >= combine(rain, multipath) }
  claim if worse >= multipath { combine(rain, worse) >= combine(rain, multipath) }
}

// Whether a hop with this outage is up for that share of a 365-day year, with no rounding.
pub spec fn is_up_for(outage: Int, share: Percent) -> Bool {
  (31_536_000 - outage) * 10_000_000 >= share.units * 31_536_000
}

// The most outage that the target allows.
pub fn allowance(target: Availability) -> Seconds {
  // That much outage meets the target, and one more second misses it.
  claim is_up_for(result, target) and not is_up_for(result + 1, target)

  year * (full_availability - target.units) / full_availability
}

// Rounds down, so that it never shows a target as reached when it isn't.
pub fn availability(outage: Seconds) -> Availability {
  claim every share: Availability { (share <= result) == is_up_for(outage, share) }

  Percent.units((year - outage) * full_availability / year)
}

// By how many seconds a year a hop meets or misses its target.
pub type Verdict = meets(spare: Seconds) | misses(excess: Seconds)

pub fn judge(outage: Seconds, target: Availability) -> Verdict {
  // The target is met just when the hop is up for that share of the year, with no rounding.
  claim (result is :meets(_)) == is_up_for(outage, target)

  // The availability that is printed never contradicts the verdict.
  claim (result is :meets(_)) == (availability(outage) >= target)

  claim match result {
    :meets(spare) => outage + spare == allowance(target)
    :misses(excess) => outage - excess == allowance(target)
  }

  allowed = allowance(target)
  if outage <= allowed { :meets(allowed - outage) } else { :misses(outage - allowed) }
}
