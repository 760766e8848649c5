// Tests of the server and its console as a whole. The tests of each subject are in src/tests/.
import tasks
import server/scenarios {
  checkpoint, power_loss, send_sigterm, set_disk_fault, start, udp_connect_to, wait, write_bytes,
}
import ./samples { lit_at }
import ./tests/scene {
  ask, burn, dead_top, finish_after, light, lines_about, porcelain, ramp, row, send, send_at_step,
  send_datagram, straight,
}

with scenarios

pub fn with_server(scenario: fn()) {
  scenarios.run(main, settings: ["--console", "8090", "--probes", "127.0.0.1:8091"], () => {
    udp_connect_to("probes", 8091)
    scenario()
  })
}

test "a curve survives a power failure" {
  with_server(() => {
    expect ask("curve porcelain") == "error: there's no such curve"
    expect ask("curve porcelain 1000=0 1300=60.5") == "ok"
    power_loss()
    start([])
    expect ask("curve porcelain", "later") == "1000.00=0.000\n1300.00=60.500\nok"
  })
}

test "a command that can't be saved says so" {
  with_server(() => {
    set_disk_fault(:full)
    expect ask("curve porcelain 1000=0 1300=60") == "error: that wasn't saved"
    expect ask("curve porcelain") == "error: there's no such curve"
  })
}

test "a line that isn't a command closes the connection, and the lines after it aren't run" {
  with_server(() => {
    reply = write_bytes("stranger", "HELLO\ncurve c 0=0 1=1\n", 1s)
    expect reply.bytes() == "error: that isn't a command\n"
    expect reply.is_closed()
    expect ask("curve c") == "error: there's no such curve"
  })
}

test "a shutdown doesn't wait for an idle client" {
  with_server(() => {
    expect ask("help").ends_with("help\nok")
    since = checkpoint()
    send_sigterm()
    expect since.exit_codes() == [0] and checkpoint().at - since.at < 1000
  })
}

test "firings burn one at a time, and each has a name of its own" {
  with_server(() => {
    expect ask("curve straight {straight}") == "ok"
    expect ask("status") == "error: there's no such firing"
    expect ask("start spring straight 2020-03-01T08:00:00+08:00 top=p1 bottom=p2") == "ok"
    expect ask("start summer straight top=p1") == "error: finish the firing that's burning first"
    finish_after(0s)
    expect ask("status") == """
      spring, finished, started 2020-03-01T00:00:00Z
      shelf   probe  at    celsius  heatwork  gaps  peak
      top     p1     0:00  -        0.00      0:00  -
      bottom  p2     0:00  -        0.00      0:00  -
      ok
      """
    expect ask("finish") == "error: no firing is burning"
    expect ask("start spring straight top=p1") == "error: there's already a firing with that name"
    expect ask("start autumn straight 2020-09-01T00:00:00Z top=p1") == "ok"
    expect ask("firings") == """
      firing  started               length  state
      spring  2020-03-01T00:00:00Z  0:00    finished
      autumn  2020-09-01T00:00:00Z  0:00    burning
      ok
      """
  })
}

test "a start that's refused changes nothing" {
  with_server(() => {
    expect ask("curve straight {straight}") == "ok"
    expect ask("start a missing top=p1") == "error: there's no such curve"
    expect ask("start a straight top=p1 top=p2") == "error: a shelf is listed twice"
    expect ask("start a straight top=p1 low=p1") == "error: a probe can be on only one shelf"
    expect ask("start a straight 2020-03-01T00:00:00Z") == "error: list each shelf as SHELF=PROBE"
    expect ask("start a straight 2999-01-01T00:00:00Z top=p1").starts_with("error: a start is")
    crowd = List.filled_by(65, i => "s{i}=p{i}").join(" ")
    expect ask("start a straight {crowd}") == "error: a firing has at most 64 shelves"
    expect ask("firings") == "firing  started  length  state\nok"
  })
}

test "when two people start a firing at once, only one succeeds" {
  with_server(() => {
    expect ask("curve straight {straight}") == "ok"
    replies =
      simulate(only: [], () => tasks.map_index(2, i => ask("start f{i} straight top=p1", "{i}")))
    expect replies.sorted() == ["error: finish the firing that's burning first", "ok"]
  })
}

test "readings add up to heatwork, and a gap makes it a range" {
  with_server(() => {
    light("spring", straight, "top=p1 bottom=p2")
    expect send_datagram("p1 {lit_at} 1119\n") == "ok {lit_at}"
    expect send("p1", 2, "1121") == "ok"
    expect row(ask("status"), "top") == "top p1 0:02 1121.00 4.00 0:00 1121.00"
    expect send("p1", 14, "1120") == "ok"
    expect row(ask("status"), "top") == "top p1 0:14 1120.00 23.00..33.20 0:12 1121.00"
  })
}

test "a reading that's repeated, late or mistimed is answered and not counted" {
  with_server(() => {
    expect send("p1", 0, "1119") == "idle"
    light("spring", straight, "top=p1")
    expect [send("p1", 0, "1119"), send("p1", 2, "1121")] == ["ok", "ok"]
    before = row(ask("status"), "top")

    expect send("p1", 2, "1121") == "old"
    expect send("p1", 1, "1700") == "old"
    expect send("p1", -1, "20") == "old"
    expect send("p9", 3, "1120") == "unknown"
    expect send("p1", 14 * 24 * 60 + 1, "1120") == "overdue"
    expect send_datagram("p1 {Int.max_value()} 1120") == "ahead {Int.max_value()}"
    expect send_datagram("p1 1120") == ""
    expect row(ask("status"), "top") == before

    expect ask("finish") == "ok"
    expect send("p1", 3, "1120") == "idle"
  })
}

test "a probe with no clock uses the server's" {
  with_server(() => {
    expect ask("curve straight {straight}") == "ok" and ask("start spring straight top=p1") == "ok"
    expect send_datagram("p1 now 20") == "ok now"
    wait(1m)
    expect send_datagram("p1 now 21") == "ok now"
    expect row(ask("status"), "top") == "top p1 0:01 21.00 0.00 0:00 21.00"
  })
}

test "when a reading arrives several times at once, it counts once" {
  with_server(() => {
    light("spring", straight, "top=p1")
    expect send("p1", 0, "1119") == "ok"
    for i in 0..3 { udp_connect_to("{i}", 8091) }
    answers = simulate(only: [], () => tasks.map_index(3, i => send("p1", 2, "1121", "{i}")))
    expect answers.sorted() == ["ok", "old", "old"]
    expect row(ask("status"), "top") == "top p1 0:02 1121.00 4.00 0:00 1121.00"
  })
}

test "when several probes send at once, each is told about its own reading" {
  with_server(() => {
    light("spring", straight, "top=p1 bottom=p2 door=p3")
    expect send("p3", 1, "20") == "ok"
    sent = [("p1", "20"), ("p2", "-999"), ("p3", "20"), ("p4", "20")]
    for (probe, _) in sent { udp_connect_to(probe, 8091) }
    answers = simulate(
      only: [],
      () => tasks.map(sent, ((probe, degrees)) => send(probe, 1, degrees, probe)),
    )
    expect answers == ["ok", "failed", "old", "unknown"]
  })
}

test "a reading that can't be saved can be sent again" {
  with_server(() => {
    light("spring", straight, "top=p1")
    set_disk_fault(:full)
    expect send("p1", 0, "20") == "retry"
    set_disk_fault(:ok)
    expect send("p1", 0, "20") == "ok"
  })
}

test "whatever fails, an acknowledged reading is kept, and sending it again counts it once" {
  with_server(() => {
    light("spring", straight, "top=p1")
    expect send("p1", 0, "1119") == "ok"
    answer = simulate(() => send("p1", 2, "1121"))

    udp_connect_to("again", 8091)
    second_answer = send("p1", 2, "1121", "again")
    expect second_answer == "old" or (second_answer == "ok" and answer != "ok")
    expect row(ask("status", "later"), "top") == "top p1 0:02 1121.00 4.00 0:00 1121.00"
  })
}

test "a probe that jumps is named, and nothing more of it is counted" {
  with_server(() => {
    light("spring", straight, "top=p1 bottom=p2")
    expect [send("p1", 0, "1119"), send("p1", 2, "1121")] == ["ok", "ok"]
    expect [send("p1", 3, "1700"), send("p1", 4, "1122")] == ["failed", "failed"]
    expect send("p2", 4, "-999") == "failed"
    status = ask("status")
    expect row(status, "top").starts_with("top p1 0:02 1121.00 4.00 0:00")
    expect status.contains("probe p1 failed at 0:03: jumped from 1121.00 to 1700.00\n")
    expect status.contains("probe p2 failed at 0:04: read -999.00, which is out of range\n")
  })
}

test "a probe that stays at room temperature is stuck once another shows that the kiln is lit" {
  with_server(() => {
    light("spring", straight, "top=p1 bottom=p2")
    for minute in 0..=26 by 2 {
      expect send("p1", minute, "{minute * 10}") == "ok"
      expect send("p2", minute, "20") == if minute < 24 { "ok" } else { "failed" }
    }

    expect ask("status").contains("probe p2 failed at 0:24: stuck at 20.00\n")
  })
}

test "a probe that's stuck hot doesn't take the sound ones in a cold kiln with it" {
  with_server(() => {
    light("spring", straight, "top=p1 middle=p2 bottom=p3")
    for minute in 0..=20 {
      expect [send("p1", minute, "20"), send("p2", minute, "20.3")] == ["ok", "ok"]
      expect send("p3", minute, "1110") == if minute < 15 { "ok" } else { "failed" }
    }

    expect lines_about(:failures, ask("status")) == ["probe p3 failed at 0:15: stuck at 1110.00"]
  })
}

test "repeats that are still waiting are counted when the firing is finished" {
  with_server(() => {
    light("spring", straight, "top=p1")
    for minute in 0..=6 by 2 { expect send("p1", minute, "1100") == "ok" }
    expect row(ask("status"), "top").starts_with("top p1 0:00 1100.00 0.00 ")
    expect ask("finish") == "ok"
    expect row(ask("status"), "top").starts_with("top p1 0:06 1100.00 10.00 ")
  })
}

test "a dead probe whose last digit flickers is named, and its shelf doesn't lag" {
  with_server(() => {
    light("spring", porcelain)
    burn("p1 p2 p3", 0, 420, dead_top, failing: "p1")
    reply = ask("lag")
    expect row(reply, "top") == "top - - left out: its probe failed"
    expect row(reply, "middle") == "middle 18.01 100% keeps pace"
    expect row(reply, "bottom") == "bottom 18.01 100% keeps pace"
    expect lines_about(:failures, reply) == ["probe p1 failed at 0:30: stuck at 22.00"]
  })
}

test "a dead probe is named even if all of its readings came before the other shelves'" {
  with_server(() => {
    light("spring", porcelain)
    for probe in ["p1", "p2", "p3"] { burn(probe, 0, 60, dead_top) }
    expect ask(each("finish", "replace top=p4")) == "ok"
    expect lines_about(:failures, ask("lag")) == ["probe p1 failed at 1:00: stuck at 22.00"]
  })
}

test "a still probe isn't stuck if only half of the other shelves move away" {
  with_server(() => {
    light("spring", porcelain)
    burn("p1 p2 p3", 0, 120, (probe, it) => 11_100 + if probe == "p2" { 10 * it } else { it % 2 })
    reply = ask("lag")
    expect row(reply, "top") == "top 3.40 21% lags" and lines_about(:failures, reply).is_empty()
    expect row(reply, "bottom") == "bottom 3.40 21% lags"
  })
}

test "a still probe isn't stuck if the other shelf is catching up with it" {
  with_server(() => {
    light("spring", porcelain, "top=p1 middle=p2")
    burn("p1 p2", 0, 160, (probe, it) => if probe == "p1" { 9500 + it % 2 } else { 8700 + 5 * it })
  })
}

test "a forgotten firing leaves nothing behind, and takes nothing from another" {
  with_server(() => {
    light("spring2", straight, "top=p1")
    ramp("p1", 0, 10, 1100, 1200)
    expect ask("forget spring2") == "error: finish the firing that's burning first"
    expect ask("finish") == "ok" and ask("favorite spring2") == "ok"
    expect ask("forget spring2") == "error: choose another favorite first"

    light("spring", straight, "top=p1")
    ramp("p1", 0, 20, 1100, 1200)
    expect ask("finish") == "ok" and ask("forget spring") == "ok"
    expect ask("status spring") == "error: there's no such firing"
    expect row(ask("stages spring2"), "climb") == "climb 0:00 0:10 1125 1175"

    light("spring", straight, "top=p1")
    ramp("p1", 0, 10, 1200, 1100)
    expect ask("stages").lines()[1..] == ["cooling  0:00   0:10  1175  1125", "ok"]
  })
}

test "a probe that runs away in small steps is named, and the sound one still counts" {
  with_server(() => {
    light("spring", porcelain, "top=p1 bottom=p2")
    expect ask("target top=60 bottom=60") == "ok"
    for step in 0..=240 {
      expect send_at_step("p1", step, 12_500 + step % 2) == "ok"
      runaway = (12_500 + 200 * (step - 180)).clamp(12_500, 14_000)
      expect send_at_step("p2", step, runaway + step % 2)
        == if step < 182 { "ok" } else { "failed" }
    }

    reply = ask("ready")
    expect row(reply, "top") == "top 0:40 26.02 60.00 43% 1:33 short"
    expect row(reply, "if") == "if held, shut off at 1:33, not counting bottom"
    expect lines_about(:failures, reply)
      == ["probe p2 failed at 0:30: jumped from 1250.00 to 1290.00"]
  })
}

test "six readings may add up to 50 degrees in a minute and no more, even across a restart" {
  with_server(() => {
    light("spring", porcelain, "top=p1")
    for step in 0..=180 { expect send_at_step("p1", step, 12_500 + step % 2) == "ok" }
    power_loss()
    start([])

    for step in 1..=5 {
      expect send_at_step("p1", 180 + step, 12_500 + 80 * step) == "ok"
    }

    sixth = each(13_000, 13_001)
    expect send_at_step("p1", 186, sixth) == if sixth == 13_000 { "ok" } else { "failed" }
    expect lines_about(:failures, ask("status", "later")).join("")
      == if sixth == 13_000 {
        ""
      } else {
        "probe p1 failed at 0:31: jumped from 1250.00 to 1300.10"
      }
  })
}

test "a probe that sends once a minute may still fall by 45 degrees at each reading" {
  with_server(() => {
    light("spring", porcelain, "top=p1")
    burn("p1", 0, 10, (_, it) => 12_500 - 450 * it)
  })
}
