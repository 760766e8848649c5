// A range of temperatures.
import ./units { Degrees }

// It goes from `low` through `high`.
pub data Band { low: Degrees, high: Degrees }

pub fn Band.only(degrees: Degrees) -> Band { Band { low: degrees, high: degrees } }

pub fn Band.has(self, degrees: Degrees) -> Bool { @low <= degrees <= @high }

pub fn Band.joined(self, other: Band) -> Band {
  Band { low: min(@low, other.low), high: max(@high, other.high) }
}

pub fn Band.widened_by(self, margin: Degrees) -> Band {
  Band { low: @low - margin, high: @high + margin }
}

pub fn Band.furthest_from(self, other: Band) -> Degrees {
  claim every a: Degrees {
    every b: Degrees {
      if @has(a) and other.has(b) { (a.units - b.units).abs() <= result.units }
    }
  }

  max(@high - other.low, other.high - @low)
}

pub fn Band.nearest_to(self, other: Band) -> Degrees {
  claim every a: Degrees {
    every b: Degrees {
      if @has(a) and other.has(b) { (a.units - b.units).abs() >= result.units }
    }
  }

  max(max(@low - other.high, other.low - @high), 0)
}
