test "a curve has to rise" {
  expect parse("curve c 1000=0 1100=0 1200.5=0.125") is :command(_)
  points = each("1000=1", "1000=1 1000=2", "1100=1 1000=2", "1000=2 1100=1")
  expect parse("curve c {points}") fails :bad_curve
}

test "a point has to be in range" {
  point = each("1801=5", "-51=5", "1200=-1", "1200=1000000.001", "1200", "1200=", "hot=5")
  expect parse("curve c 0=0 {point}") fails :bad_point
}

test "a target is an amount in range, or none" {
  expect parse("target a=0.01 b=1000000000 c=none") == :command(:set_targets([
    Setting { shelf: "a", amount: 0.01 },
    Setting { shelf: "b", amount: 1_000_000_000 },
    Setting { shelf: "c", amount: none },
  ]))

  word = each("a", "a=", "a=0", "a=-1", "a=1.234", "a=1000000000.01", "a=1e99", "a=None", "a=1=2")
  expect parse("target b=5 {word}") fails :bad_target
}

test "any line is parsed or refused" (line: List<u8>) {
  _ = parse(line) catch _ { return }
}
