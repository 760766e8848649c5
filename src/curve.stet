// The workshop's curve, which says how fast heatwork builds up at each temperature.
import server/store
import ./units { Celsius }

const max_points = 200

// Units of heatwork for each hour. What a unit means is up to the workshop.
pub type PerHour = Decimal(3)
pub type Rate = PerHour where 0 <= it <= 1_000_000

pub data Point { temperature: Celsius, rate: Rate }

// The range for a gap relies on a hotter kiln never doing less work, so the rates can't fall.
pub type Curve { pub readonly points: List<Point> }
  claim 2 <= @points.size <= max_points
  claim rises(@points)

pub Curve is store.Row

fn rises(points: [Point]) -> Bool {
  every i in 1..points.size {
    points[i - 1].temperature < points[i].temperature and points[i - 1].rate <= points[i].rate
  }
}

pub fn Curve.of(points: [Point]) -> Curve? {
  if 2 <= points.size <= max_points and rises(points) { Curve { points } } else { none }
}
