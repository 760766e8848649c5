test "a curve has to rise" {
  expect parse("curve c 1000=0 1100=0 1200.5=0.125") is :command(_)
  points = each("1000=1", "1000=1 1000=2", "1100=1 1000=2", "1000=2 1100=1")
  expect parse("curve c {points}") fails :bad_curve
}

test "a point has to be in range" {
  point = each("1801=5", "-51=5", "1200=-1", "1200=1000000.001", "1200", "1200=", "hot=5")
  expect parse("curve c 0=0 {point}") fails :bad_point
}

test "a target is an amount in range, or none" {
  expect parse("target a=0.01 b=1000000000 c=none") == :command(:set_targets([
    Setting { shelf: "a", amount: 0.01 },
    Setting { shelf: "b", amount: 1_000_000_000 },
    Setting { shelf: "c", amount: none },
  ]))

  word = each("a", "a=", "a=0", "a=-1", "a=1.234", "a=1000000000.01", "a=1e99", "a=None", "a=1=2")
  expect parse("target b=5 {word}") fails :bad_target
}

test "targets are copied from a whole 5 minutes" {
  for (at, periods) in [("0:00", 0), ("0:05", 1), ("11:40", 140), ("336:00", 4032)] {
    expect parse("target old {at}") == :command(:copy_targets("old", periods))
  }

  at = each("0:52", "0:60", "0:5", "0:005", ":30", "30", "-1:00", "1:00:00", "336:05", "a=5")
  expect parse("target old {at}") fails :bad_time
  expect parse("target old {Int.max_value()}:00") fails :bad_time
}

test "an offset is from -50 to 50, with at most two decimal places" {
  offsets: List<(Str, Offset)> = [
    ("-50", -50),
    ("+50.00", 50),
    ("-.5", -0.5),
    ("0.01", 0.01),
    ("-0", 0),
  ]
  for (word, offset) in offsets {
    expect parse("offset p1={word}") == :command(:set_offset("p1", offset))
  }

  word = each("", "+", ".", "+-1", "50.01", "-50.01", "1.230", "1e1", "1E1", "nan", "none", "1=2")
  expect parse("offset p1={word}") fails :bad_offset
  expect parse("offset =1") fails :bad_name
}

test "any line is parsed or refused" (line: List<u8>) {
  _ = parse(line) catch _ { return }
}
