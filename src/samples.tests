// Values that several modules' tests use.
import ./curve { Curve, Point }
import ./heatwork { Heatwork }
import ./units { Celsius, Elapsed, Reading }

// 2020-03-01T00:00:00Z, which is before the simulated clock's first moment.
pub const lit_at = 1_583_020_800

// Nothing up to 1000 °C, and one more unit an hour for each degree above that.
pub fn straight_curve() -> Curve {
  Curve.of([Point { temperature: 1000, rate: 0 }, Point { temperature: 1800, rate: 800 }])
    else panic("those points rise")
}

pub fn reading(minute: Int, temperature: Celsius) -> Reading {
  Reading { at: Elapsed(minute * 60), temperature }
}

pub fn range(low: Int, high: Int) -> Heatwork { Heatwork { low, high } }

pub fn exactly(work: Int) -> Heatwork { range(work, work) }
