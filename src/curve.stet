// The workshop's curve, which says how fast heatwork builds up at each temperature.
import server/store
import ./units { Celsius, Degrees }

const max_points = 200

// Units of heatwork for each hour. What a unit means is up to the workshop.
pub type PerHour = Decimal(3)
pub type Rate = PerHour where 0 <= it <= 1_000_000

pub data Point { temperature: Celsius, rate: Rate }

// The range for a gap relies on a hotter kiln never doing less work, so the rates can't fall.
pub type Curve { pub readonly points: List<Point> }
  claim 2 <= @points.size <= max_points
  claim rises(@points)

pub Curve is store.Row

fn rises(points: [Point]) -> Bool {
  every later in 0..points.size {
    every earlier in 0..later {
      points[earlier].temperature < points[later].temperature
        and points[earlier].rate <= points[later].rate
    }
  }
}

pub fn Curve.of(points: [Point]) -> Curve? {
  if 2 <= points.size <= max_points and rises(points) { Curve { points } } else { none }
}

pub fn Curve.top(self) -> Celsius { @points[@points.size - 1].temperature }

// The curve is straight between its points. Below the first it's zero, and above the last it's
// level.
pub fn Curve.rate_at(self, temperature: Degrees) -> Rate {
  claim result.units == @exact_rate(temperature.units)

  above = @points.partition_point(point => point.temperature <= temperature)
  if above == @points.size { return @points[above - 1].rate }
  if above == 0 { return 0 }
  between(@points[above - 1], @points[above], temperature)
}

// The rate in thousandths, rounded down, at a temperature in hundredths of a degree.
pub spec fn Curve.exact_rate(self, hundredths: Int) -> Int {
  opaque

  claim result >= 0

  cooler = @points.last_where(it => it.temperature.units <= hundredths) else return 0
  hotter =
    @points.first_where(it => it.temperature.units > hundredths) else return cooler.rate.units
  rise = hotter.rate.units - cooler.rate.units
  run = hotter.temperature.units - cooler.temperature.units
  cooler.rate.units + rise * (hundredths - cooler.temperature.units) / run
}

fn between(cooler: Point, hotter: Point, temperature: Degrees) -> Rate {
  require cooler.temperature <= temperature < hotter.temperature and cooler.rate <= hotter.rate
  claim cooler.rate <= result <= hotter.rate

  rise = (hotter.rate - cooler.rate).units
  run = (hotter.temperature - cooler.temperature).units
  cooler.rate + PerHour.units(rise * (temperature - cooler.temperature).units / run)
}

pub proof fn hotter_never_does_less(curve: Curve, cooler: Degrees, hotter: Degrees) {
  require cooler <= hotter
  claim curve.rate_at(cooler) <= curve.rate_at(hotter)
}
