// Values that several modules' tests use.
import ./curve { Curve, Point }
import ./units { Celsius, Elapsed, Reading }

// Nothing up to 1000 °C, and one more unit an hour for each degree above that.
pub fn straight_curve() -> Curve {
  Curve.of([Point { temperature: 1000, rate: 0 }, Point { temperature: 1800, rate: 800 }])
    else panic("those points rise")
}

pub fn reading(minute: Int, temperature: Celsius) -> Reading {
  Reading { at: Elapsed(minute * 60), temperature }
}
