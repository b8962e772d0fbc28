// How much of a processor its stages need at their worst costs.
import big { Integer }
import ./workload { Span }

// A part of a processor, of which all of it is `whole`. The least that a stage can need is one tick
// in `max_ticks`, which is still over 4,000 of these.
pub const whole = 1 << 62
pub type Fraction = Int where 1 <= it <= whole

// The load is `used / capacity`. It's exact, since a processor that's just full has finite bounds,
// and one that's over by any amount has none.
pub type Load { pub readonly used: Integer, pub readonly capacity: Integer }
  claim @capacity.value() > 0

pub fn Load.new() -> Load {
  claim result.used.value() == 0

  Load { used: Integer.from_int(0), capacity: Integer.from_int(1) }
}

// The capacity is kept at the least common multiple of the periods.
pub fn Load.add(edit self, cost: Span, period: Span) {
  // It adds exactly `cost / period`.
  spec earlier = old @capacity.value()
  claim @capacity.value() % earlier == 0 and @capacity.value() % period == 0
  claim @used.value()
    == old @used.value() * (@capacity.value() / earlier) + cost * (@capacity.value() / period)

  remainder = divide(@capacity, Integer.from_int(period)).remainder
  common = period.gcd(remainder.to_int() else panic("a remainder is less than its divisor"))
  added = divide(@capacity, Integer.from_int(common)).quotient.mul_int(cost)
  proof common_multiple(@capacity.value(), period, common)
  @used = @used.mul_int(period / common).add(added)
  @capacity = @capacity.mul_int(period / common)
}

pub fn Load.is_overload(self) -> Bool {
  claim result == (@used.value() > @capacity.value())

  @used.compare(@capacity) > 0
}

// What's left for other stages, rounded down.
pub fn Load.spare(self) -> Fraction? {
  claim if result is some(spare) {
    spare * @capacity.value()
      <= whole * (@capacity.value() - @used.value())
      < (spare + 1) * @capacity.value()
  }

  Fraction.of(try divide(@capacity.sub(@used).mul_int(whole), @capacity).quotient.to_int())
}

// The load as a percentage. It's rounded up, so that an overload never shows as 100.0%.
pub fn Load.percentage(self) -> Text {
  tenths = divide(@used.mul_int(1000).add(@capacity).sub_int(1), @capacity).quotient
  parts = divide(tenths, Integer.from_int(10))
  "{parts.quotient}.{parts.remainder}%"
}

fn divide(dividend: Integer, divisor: Integer) -> big.Division {
  claim if divisor.value() > 0 {
    result.quotient.value() == dividend.value().floor_div(divisor.value())
      and result.remainder.value() == dividend.value().floor_mod(divisor.value())
  }

  dividend.div_rem_floor(divisor) else panic("periods and their multiples are positive")
}

proof fn common_multiple(capacity: Int, period: Int, common: Int) {
  require capacity > 0, period > 0, common > 0
  require period % common == 0, capacity % period % common == 0

  spec multiple = capacity * (period / common)
  claim multiple > 0 and multiple % capacity == 0 and multiple / capacity == period / common
  claim multiple % period == 0 and multiple / period == capacity / common

  quotient = capacity / period * (period / common) + capacity % period / common
  prove capacity / common == quotient
}
