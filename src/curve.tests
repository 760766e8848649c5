test "a curve is zero below its points, straight between them and level above" {
  curve = Curve.of([
    Point { temperature: 1000, rate: 2 },
    Point { temperature: 1100, rate: 10 },
    Point { temperature: 1300, rate: 110 },
  ]) else panic("those points rise")

  temperatures: List<Degrees> = [-300, 999.99, 1000, 1012.5, 1100, 1200, 1300, 5000]
  expect temperatures.map(it => curve.rate_at(it)) == [0, 0, 2, 3, 10, 60, 110, 110]
}
