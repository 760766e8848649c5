// Probes that jump, in one reading or in several small ones.
import server/scenarios { power_loss, start }
import ../main { with_server }
import ../probe { Fault }
import ../units { Celsius, Degrees }
import ./plain { play_turns, Turn }
import ./rig { Rig }
import ./scene { ask, burn, light, lines_about, porcelain, row, send, send_at_tick, straight }

with scenarios

test "a probe that jumps is named, and nothing more of it is counted" {
  with_server(() => {
    light("spring", straight, "top=p1 bottom=p2")
    expect [send("p1", 0, "1119"), send("p1", 2, "1121")] == ["ok", "ok"]
    expect [send("p1", 3, "1700"), send("p1", 4, "1122")] == ["failed", "failed"]
    expect send("p2", 4, "-999") == "failed"
    status = ask("status")
    expect row(status, "top").starts_with("top p1 0:02 1121.00 4.00 0:00")
    expect status.contains("probe p1 failed at 0:03: jumped from 1121.00 to 1700.00\n")
    expect status.contains("probe p2 failed at 0:04: read -999.00, which is out of range\n")
  })
}

test "a probe that sends once a minute may still fall by 45 degrees at each reading" {
  with_server(() => {
    light("spring", porcelain, "top=p1")
    burn("p1", 0, 10, (_, it) => 12_500 - 450 * it)
  })
}

// ## Probes that send often

test "a probe that runs away in small steps is named, and the sound one still counts" {
  with_server(() => {
    light("spring", porcelain, "top=p1 bottom=p2")
    expect ask("target top=60 bottom=60") == "ok"
    for tick in 0..=240 {
      expect send_at_tick("p1", tick, 12_500 + tick % 2) == "ok"
      runaway = (12_500 + 200 * (tick - 180)).clamp(12_500, 14_000)
      expect send_at_tick("p2", tick, runaway + tick % 2)
        == if tick < 182 { "ok" } else { "failed" }
    }

    reply = ask("ready")
    expect row(reply, "top") == "top 0:40 26.02 60.00 43% 1:33 short"
    expect row(reply, "if") == "if held, shut off at 1:33, not counting bottom"
    expect lines_about(:failures, reply)
      == ["probe p2 failed at 0:30: jumped from 1250.00 to 1290.00"]
  })
}

test "six readings may add up to 50 degrees in a minute and no more, even across a restart" {
  with_server(() => {
    light("spring", porcelain, "top=p1")
    for tick in 0..=180 { expect send_at_tick("p1", tick, 12_500 + tick % 2) == "ok" }
    power_loss()
    start([])

    for tick in 1..=5 {
      expect send_at_tick("p1", 180 + tick, 12_500 + 80 * tick) == "ok"
    }

    sixth = each(13_000, 13_001)
    expect send_at_tick("p1", 186, sixth) == if sixth == 13_000 { "ok" } else { "failed" }
    expect lines_about(:failures, ask("status", "later")).join("")
      == if sixth == 13_000 {
        ""
      } else {
        "probe p1 failed at 0:31: jumped from 1250.00 to 1300.10"
      }
  })
}

test "no trusted probe has moved over 50 degrees within a minute on its shelf" (turns: [Turn]) {
  var rig = Rig()
  _ = play_turns(edit rig, turns, (now, fault, _, believed) => {
    for it in believed.filter(it => it.probe == now.probe and now.second - it.second <= 60) {
      expect fault is not none or (now.tenths - it.tenths).abs() <= 500
    }
  })
}

fn is_too_far(tenths: Int, seconds: Int) -> Bool { 6 * tenths.abs() > 1800 + 20 * seconds }

test "a reading is a jump from the latest that it's too far from, and from no other" (
  turns: [Turn],
) {
  var rig = Rig()
  _ = play_turns(edit rig, turns, (now, fault, inherited, believed) => {
    var from: Degrees? = none
    for index, it in believed {
      is_previous = index == believed.size - 1 and inherited is none
      is_checked = it.probe == now.probe and (is_previous or now.second - it.second <= 60)
      if is_checked and is_too_far(now.tenths - it.tenths, now.second - it.second) {
        from = it.shown()
      }
    }

    if inherited is some(it)
        and is_too_far((now.shown() - it.temperature).units / 10, now.second - it.at) {
      from = it.temperature
    }

    expect fault == from.map(it => Fault.jumped(Celsius(it), Celsius(now.shown())))
  })
}

test "a probe that's put back is checked against its own last minute, even if it's vouched for" {
  var rig = Rig()
  expect [rig.send_at(0, 0, 9000), rig.send_at(0, 10, 9300), rig.send_at(1, 10, 9600)] == [:ok; 3]
  for probe in [3, 0] { rig.replace(0, probe) }

  second = each(60, 61)
  expect rig.send_at(0, second, 9600) == if second == 60 { :failed } else { :ok }
}
