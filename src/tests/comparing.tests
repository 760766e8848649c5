// `lag` compares a firing's shelves, and `compare` sets them beside the favorite's.
import server/scenarios
import ../main { with_server }
import ./scene { ask, burn, finish_after, level, light, ramp, row, send, straight }

with scenarios

test "the master reads which shelves lag, and which probe was left out" {
  with_server(() => {
    light("spring", straight, "top=p1 middle=p2 bottom=p3 door=p4 flue=p5")
    ramp("p1", 0, 30, 1200, 1200)
    ramp("p2", 0, 30, 1150, 1150)
    ramp("p3", 0, 10, 1180, 1180)
    ramp("p3", 20, 30, 1180, 1180)
    ramp("p4", 0, 30, 1400, 1400)
    expect send("p4", 31, "20") == "failed"
    expect ask("lag") == """
      spring at 0:30
      shelf   heatwork      of-best-other  standing
      top     100.00        106..116%      keeps pace
      middle  75.00         75%            lags
      bottom  86.25..93.76  86..94%        unsure, because of a gap
      door    -             -              left out: its probe failed
      flue    -             -              left out: its readings stopped
      probe p4 failed at 0:31: jumped from 1400.01 to 20.00
      ok
      """
  })
}

test "a shelf isn't said to lag, or to keep pace, if that depends on another's gap" {
  with_server(() => {
    light("spring", straight, "top=p1 bottom=p2")
    ramp("p1", 0, 10, 1200, 1200)
    ramp("p1", 20, 30, 1200, 1200)
    ramp("p2", 0, 30, 1180, 1180)
    expect row(ask("lag"), "bottom") == "bottom 90.00 86..94% unsure, because of a gap"
  })
}

test "Chinese names line up in a table" {
  with_server(() => {
    light("春", level, "上层=p1 下层=p2")
    burn("p1 p2", 0, 30, (_, it) => 12_500 + it % 2)
    expect ask("lag").lines()[..3] == [
      "春 at 0:30",
      "shelf  heatwork  of-best-other  standing",
      "上层   30.00     100%           keeps pace",
    ]
  })
}

test "a firing is compared with the favorite at the same time after its start" {
  with_server(() => {
    light("spring", straight, "top=p1 bottom=p2 door=p3 flue=p4")
    for probe in ["p1", "p2", "p3"] { ramp(probe, 0, 30, 1200, 1200) }
    expect send("p4", 0, "9999") == "failed"
    finish_after(30m)
    expect ask("favorite spring") == "ok"

    light("summer", straight, "top=p1 bottom=p2 door=p3 flue=p4 side=p5")
    ramp("p1", 0, 20, 1260, 1260)
    ramp("p2", 0, 20, 1140, 1140)
    expect send("p3", 0, "9999") == "failed"
    expect ask("compare") == """
      summer against spring
      shelf   at    heatwork  favorite  of-its-total  verdict
      top     0:20  86.66     66.66     86%           ahead
      bottom  0:20  46.66     66.66     46%           behind
      door    -     -         -         -             left out: its probe failed
      flue    -     -         -         -             left out: in the favorite, its probe failed
      side    -     -         -         -             left out: the favorite has no such shelf
      stage    time  favorite
      climb    0:00  0:00
      cooling  0:00  0:00
      hold     0:20  0:30
      unclear  0:00  0:00
      gap      0:00  0:00
      probe p3 failed at 0:00: read 9999.00, which is out of range
      in the favorite, probe p4 failed at 0:00: read 9999.00, which is out of range
      ok
      """

    // Once it outlasts the favorite, only its share of the favorite's total goes on rising.
    ramp("p1", 22, 60, 1260, 1260)
    expect row(ask("compare"), "top") == "top 0:30 130.00 100.00 259% ahead"
  })
}

test "no verdict is given before the first five minutes, or on a shelf that's alone" {
  with_server(() => {
    light("spring", straight, "top=p1")
    ramp("p1", 0, 10, 1180, 1180)
    expect ask("finish") == "ok" and ask("favorite spring") == "ok"
    light("summer", straight, "top=p1 bottom=p2")
    ramp("p1", 0, 4, 1200, 1200)
    expect row(ask("lag"), "top") == "top - - too early to say"
    expect row(ask("compare"), "top") == "top - - - - too early to say"
    expect row(ask("lag spring"), "top") == "top 30.00 - no other shelf to compare with"
    expect row(ask("compare spring"), "top") == "top 0:10 30.00 30.00 100% level"
  })
}

test "a gap in either firing makes the comparison a range, and its time isn't a hold's" {
  with_server(() => {
    light("spring", straight, "top=p1")
    ramp("p1", 0, 20, 1180, 1180)
    ramp("p1", 50, 70, 1180, 1180)
    expect ask("finish") == "ok" and ask("favorite spring") == "ok"
    light("summer", straight, "top=p1")
    ramp("p1", 0, 70, 1180, 1180)
    reply = ask("compare")
    expect row(reply, "top") == "top 1:10 210.00 186.25..233.76 89..113% unsure"
    expect row(reply, "hold") == "hold 1:10 0:40" and row(reply, "gap") == "gap 0:00 0:30"

    expect ask("finish") == "ok" and ask("favorite summer") == "ok"
    reply_turned = ask("compare spring")
    expect row(reply_turned, "top") == "top 1:10 186.25..233.76 210.00 88..112% unsure"
    expect row(reply_turned, "hold") == "hold 0:40 1:10"
  })
}

test "a favorite has to be finished, and counted with the same curve" {
  with_server(() => {
    light("spring", straight, "top=p1")
    expect ask("compare") == "error: choose a favorite first"
    expect ask("favorite winter") == "error: there's no such firing"
    expect ask("favorite spring") == "error: finish the firing that's burning first"
    expect ask("finish") == "ok" and ask("favorite spring") == "ok"
    expect row(ask("firings"), "spring").ends_with(" favorite")

    expect ask("curve k 1000=0 1800=900") == "ok"
    expect ask("start summer k top=p1") == "ok"
    expect ask("compare").starts_with("error: the favorite was counted with another curve")
  })
}
