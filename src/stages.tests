import ./heatwork { Heatwork }

const unseen = -1

fn marks_of(means: [Int]) -> List<Mark> {
  means.map(it => Mark {
    heatwork: Heatwork {},
    mean: if it == unseen { none } else { Degrees(it) },
  })
}

fn outline(stages: [Stage]) -> Text {
  stages.map(it => "{it.trend.name} {it.end - it.first}").join(", ")
}

fn outline_of(means: [Int]) -> Text { outline(of_shelf(marks_of(means))) }

expect outline_of([]) == "" and outline_of([20]) == "unclear 1"

expect outline_of([1240, 1255, 1270, 1280, 1281, 1279, 1280, 1260, 1240])
  == "climb 3, hold 4, cooling 2"

test "a hold takes 20 minutes within 5 degrees" {
  expect outline_of([1280, 1282, 1284, 1285]) == "hold 4"
  expect outline_of([1280, 1282, 1284, 1286]) == "climb 4"
  expect outline_of([1280, 1281, 1282]) == "climb 3"
}

test "a slow climb isn't a hold" {
  expect outline_of(List.filled_by(60, at => 1000 + 2 * at)) == "climb 60"
}

test "an hour of stoking within 15 degrees is a hold" {
  expect outline_of(List.filled_by(12, at => 1280 + 15 * (at % 2))) == "hold 12"
  expect not outline_of(List.filled_by(12, at => 1280 + 16 * (at % 2))).contains("hold")
}

test "a gap splits a hold, and its two sides don't add up to one" {
  steady = List.filled(4, 1280)
  expect outline_of(steady + [unseen, unseen] + steady) == "hold 4, gap 2, hold 4"
  expect outline_of([1280, 1280, unseen, 1280, 1280]) == "unclear 2, gap 1, unclear 2"
}

test "a change across a gap gives neither side a direction" {
  expect outline_of([1000, 990, unseen, 1200, 1190]) == "cooling 2, gap 1, cooling 2"
}

test "the kiln follows most of its shelves, and has a gap only when they all do" {
  hot = marks_of([1290, 1290, 1290, 1290, unseen, unseen, unseen])
  cool = marks_of([1250, 1250, 1250, 1250, 1250, 1250, unseen])
  rising = marks_of([1100, 1110])
  expect outline(of_kiln([hot, cool, rising])) == "hold 6, gap 1"
  expect outline(of_kiln([cool, rising])) == "climb 2, hold 4, gap 1"
  expect of_kiln([[], []]).is_empty()
}

type Mean = Int where unseen <= it <= 20

test "stages cover every period once, and a hold is never under 20 minutes" (means: [Mean]) {
  var covered = 0
  for stage in of_shelf(marks_of(means.map(it => Int(it)))) {
    expect stage.first == covered and stage.end > stage.first
    if stage.trend is :hold { expect stage.end - stage.first >= 4 }
    covered = stage.end
  }

  expect covered == means.size
}
