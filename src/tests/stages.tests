// The stages of whole firings. src/stages.tests has the finer cases, on 5-minute means.
import server/scenarios
import ../main { with_server }
import ../units { Degrees }
import ./scene { ask, burn, light, porcelain, ramp, row, rows, send, straight }

with scenarios

test "a firing is divided into stages, and an outage during its hold isn't part of it" {
  with_server(() => {
    light("spring", straight, "top=p1")
    ramp("p1", 0, 20, 1080, 1280)
    ramp("p1", 22, 40, 1280, 1280)
    ramp("p1", 70, 90, 1280, 1280)
    ramp("p1", 92, 110, 1260, 1080)
    expected = """
      stage    start  end   from  to
      climb    0:00   0:20  1105  1255
      hold     0:20   0:40  1280  1280
      gap      0:40   1:10  -     -
      hold     1:10   1:30  1280  1280
      cooling  1:30   1:50  1255  1105
      ok
      """
    expect ask("stages") == expected and ask("stages spring top") == expected
    expect ask("stages spring side") == "error: there's no such shelf"
  })
}

test "a shelf has stages of its own, and the kiln's are those of most shelves" {
  with_server(() => {
    light("spring", straight, "top=p1 middle=p2 bottom=p3")
    ramp("p1", 0, 20, 1100, 1200)
    for probe in ["p2", "p3"] { ramp(probe, 0, 20, 1200, 1200) }
    expect ask("stages spring top").lines()[1..] == ["climb  0:00   0:20  1113  1188", "ok"]
    expect ask("stages").lines()[1..] == ["hold   0:00   0:20  1171  1196", "ok"]
    expect ask("finish") == "ok" and ask("favorite spring") == "ok"
    expect row(ask("compare"), "hold") == "hold 0:20 0:20"
  })
}

// The rows of `stages` for a kiln that has one shelf.
fn stage_rows() -> List<Text> {
  reply = ask("stages")
  expect reply == ask("stages spring top")
  rows(reply)
}

// Fires one shelf, with a reading each minute, and returns the rows of `stages`.
fn stages_of(minutes: Int, tenths_at: fn(Int) -> Int) -> List<Text> {
  light("spring", porcelain, "top=p1")
  burn("p1", 0, minutes, (_, it) => tenths_at(it))
  stage_rows()
}

test "a slow fall is a cooling" {
  with_server(() => {
    expect stages_of(600, minute => 3000 - 2 * minute) == ["cooling 0:00 10:00 300 180"]
  })
}

test "a slow rise is a climb" {
  with_server(() => {
    expect stages_of(600, minute => 12_000 + minute) == ["climb 0:00 10:00 1200 1260"]
  })
}

test "a hold is told apart from a slow climb and a slow cooling, to within an hour" {
  with_server(() => {
    found = stages_of(840, minute => match minute {
      0..=300 => 12_000 + 2 * minute
      301..=540 => 12_600 + minute % 2
      else => 12_600 - 2 * (minute - 540)
    })

    expect found.map(it => it.cut(' ').0) == ["climb", "hold", "cooling"]
    hold = found[1].words().list()
    expect "04:00" <= hold[1].pad_start(5, '0') <= "06:00"
    expect "08:00" <= hold[2].pad_start(5, '0') <= "10:00"
  })
}

test "a hold that swings with the stoking is one hold" {
  with_server(() => {
    found = stages_of(360, minute => 12_740 + 120 * (minute / 10 % 2) + minute % 2)
    expect found == ["hold 0:00 6:00 1274 1285"]
  })
}

// ## Soaks

fn minutes_in(time: Str) -> Int {
  [hours, minutes] = time.split(':').filter_map(it => it.to_int()) else panic("it isn't a time")
  60 * hours + minutes
}

// The second stage has to cover the two times, and may take up to an hour more on each side.
fn expect_soak(found: [Text], trends: Str, from: Str, to: Str) {
  expect found.map(it => it.cut(' ').0).join(" ") == trends
  hold = found[1].words().list()
  expect 0 <= minutes_in(from) - minutes_in(hold[1]) <= 60
  expect 0 <= minutes_in(hold[2]) - minutes_in(to) <= 60
}

fn stoked_peak(minute: Int) -> Int {
  match minute {
    0..=159 => 12_000 + 5 * minute
    160..=199 => 12_780 + 40 * (minute / 10 % 2)
    else => 12_800 - 25 * (minute - 200)
  }
}

test "a soak that's stoked at the peak is a hold" {
  with_server(() => {
    expect_soak(stages_of(320, stoked_peak), "climb hold cooling", "2:35", "3:20")
  })
}

test "a soak that sags is a hold" {
  with_server(() => {
    light("spring", porcelain, "top=p1")
    for minute in 0..=370 {
      hundredths = match minute {
        0..=160 => 112_000 + 100 * minute
        161..=250 => 128_000 - 5 * (minute - 160)
        else => 127_550 - 100 * (minute - 250)
      }

      expect send("p1", minute, "{Degrees.units(hundredths)}") == "ok"
    }

    expect_soak(stage_rows(), "climb hold cooling", "2:35", "4:10")
  })
}

fn fire_creeping_soak(minutes: Int) {
  light("spring", porcelain, "top=p1")
  for minute in 0..=minutes {
    hundredths = match minute {
      0..=160 => 87_000 + 50 * minute
      161..=220 => 95_000 + 3 * (minute - 160)
      else => 95_180 + 50 * (minute - 220)
    }

    expect send("p1", minute, "{Degrees.units(hundredths)}") == "ok"
  }
}

test "a soak that creeps up between two climbs is a hold" {
  with_server(() => {
    fire_creeping_soak(340)
    expect_soak(stage_rows(), "climb hold climb", "2:35", "3:45")
  })
}

test "a soak that the readings end in is a hold, before and after the finish" {
  with_server(() => {
    fire_creeping_soak(200)
    expect_soak(stage_rows(), "climb hold", "2:30", "3:20")
    expect ask("finish") == "ok"
    expect_soak(stage_rows(), "climb hold", "2:30", "3:20")
  })
}

test "the first minutes of cooling after a soak that creeps up aren't a climb" {
  with_server(() => {
    found = stages_of(255, minute => match minute {
      0..=160 => 11_200 + 10 * minute
      161..=250 => 12_800 + (minute - 160) / 2
      else => 12_845 - 25 * (minute - 250)
    })

    expect_soak(found, "climb hold cooling", "2:35", "4:10")
  })
}

test "a soak counts as holding time, in a firing and in the favorite" {
  with_server(() => {
    _ = stages_of(320, stoked_peak)
    expect ask("finish") == "ok" and ask("favorite spring") == "ok"
    expect ask("start summer k 2020-03-01T00:00:00Z top=p1") == "ok"
    burn("p1", 0, 320, (_, it) => stoked_peak(it))
    times = row(ask("compare"), "hold").words().map(it => Text(it))
    expect times[1] == times[2] and minutes_in(times[1]) >= 45
  })
}

test "a steady climb has no soak" {
  with_server(() => {
    expect stages_of(600, minute => 10_000 + 4 * minute) == ["climb 0:00 10:00 1001 1239"]
  })
}

test "a climb that slows down and carries on has no soak" {
  with_server(() => {
    found = stages_of(720, it => if it <= 120 { 10_000 + 15 * it } else { 11_800 + it - 120 })
    expect found == ["climb 0:00 12:00 1004 1240"]
  })
}

test "an outage in a soak is still a gap" {
  with_server(() => {
    light("spring", porcelain, "top=p1")
    burn("p1", 0, 175, (_, it) => stoked_peak(it))
    burn("p1", 185, 320, (_, it) => stoked_peak(it))
    expect stage_rows().has("gap 2:55 3:05 - -")
  })
}

// ## Means between gaps

fn is_lost(minute: Int) -> Bool { minute is 57 | 58 | 77 | 78 }

// The rows of `stages`, without their temperatures.
fn stage_times(question: Str) -> List<Text> {
  rows(ask(question)).map(line => line.words().list()[..3].join(" "))
}

test "a level hold between two short gaps isn't a cooling or a climb" {
  with_server(() => {
    light("spring", porcelain, "top=p1 bottom=p2")
    later = each(12_499, 12_501)
    burn("p1 p2", 0, 120, (probe, it) => {
      if probe == "p2" and is_lost(it) { return none }
      it % 2 + if probe == "p2" and it >= 65 { later } else { 12_500 }
    })

    expect ask("finish") == "ok" and stage_times("stages") == ["hold 0:00 2:00"]
    expect stage_times("stages spring bottom")
      == ["hold 0:00 0:55", "gap 0:55 1:00", "unclear 1:00 1:15", "gap 1:15 1:20", "hold 1:20 2:00"]
  })
}

test "a slow climb between two short gaps is still a climb" {
  with_server(() => {
    light("spring", porcelain, "top=p1")
    burn("p1", 0, 240, (_, it) => if is_lost(it) { none } else { 12_000 + 2 * it + it % 2 })
    expect ask("finish") == "ok"
    expect stage_times("stages spring top")
      == ["climb 0:00 0:55", "gap 0:55 1:00", "climb 1:00 1:15", "gap 1:15 1:20", "climb 1:20 4:00"]
  })
}
