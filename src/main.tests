// Tests of the server and its console as a whole. The tests of each subject are in src/tests/.
import tasks
import server/scenarios {
  checkpoint, power_loss, send_sigterm, set_disk_fault, start, udp_connect_to, write_bytes,
}
import ./tests/scene { ask, burn, finish_after, level, light, ramp, row, rows, straight }

with scenarios

pub fn with_server(scenario: fn()) {
  scenarios.run(main, settings: ["--console", "8090", "--probes", "127.0.0.1:8091"], () => {
    udp_connect_to("probes", 8091)
    scenario()
  })
}

test "a curve survives a power failure" {
  with_server(() => {
    expect ask("curve porcelain") == "error: there's no such curve"
    expect ask("curve porcelain 1000=0 1300=60.5") == "ok"
    power_loss()
    start([])
    expect ask("curve porcelain", "later") == "1000.00=0.000\n1300.00=60.500\nok"
  })
}

test "a command that can't be saved says so" {
  with_server(() => {
    set_disk_fault(:full)
    expect ask("curve porcelain 1000=0 1300=60") == "error: that wasn't saved"
    expect ask("curve porcelain") == "error: there's no such curve"
  })
}

test "a line that isn't a command closes the connection, and the lines after it aren't run" {
  with_server(() => {
    reply = write_bytes("stranger", "HELLO\ncurve c 0=0 1=1\n", 1s)
    expect reply.bytes() == "error: that isn't a command\n"
    expect reply.is_closed()
    expect ask("curve c") == "error: there's no such curve"
  })
}

test "a blank line gets no reply, and one that's too long closes the connection" {
  with_server(() => {
    expect ask("") == "" and ask("   ") == ""
    expect ask("firings") == "firing  started  length  state\nok"
    reply = write_bytes("master", "curve {"x".repeat(20_000)}\n", 1s)
    expect reply.bytes() == "error: that line is too long\n" and reply.is_closed()
  })
}

test "a shutdown doesn't wait for an idle client" {
  with_server(() => {
    expect ask("help").ends_with("help\nok")
    since = checkpoint()
    send_sigterm()
    expect since.exit_codes() == [0] and checkpoint().at - since.at < 1000
  })
}

test "firings burn one at a time, and each has a name of its own" {
  with_server(() => {
    expect ask("curve straight {straight}") == "ok"
    expect ask("status") == "error: there's no such firing"
    expect ask("start spring straight 2020-03-01T08:00:00+08:00 top=p1 bottom=p2") == "ok"
    expect ask("start summer straight top=p1") == "error: finish the firing that's burning first"
    finish_after(0s)
    expect ask("status") == """
      spring, finished, started 2020-03-01T00:00:00Z
      shelf   probe  at    celsius  heatwork  gaps  peak
      top     p1     0:00  -        0.00      0:00  -
      bottom  p2     0:00  -        0.00      0:00  -
      ok
      """
    expect ask("finish") == "error: no firing is burning"
    expect ask("start spring straight top=p1") == "error: there's already a firing with that name"
    expect ask("start autumn straight 2020-09-01T00:00:00Z top=p1") == "ok"
    expect ask("firings") == """
      firing  started               length  state
      spring  2020-03-01T00:00:00Z  0:00    finished
      autumn  2020-09-01T00:00:00Z  0:00    burning
      ok
      """
  })
}

test "firings are listed by their starts, and a question is about the one that was started last" {
  with_server(() => {
    expect ask("curve k {level}") == "ok"
    for words in ["a k 2020-09-01T00:00:00Z", "b k 2020-03-01T00:00:00Z"] {
      expect ask("start {words} top=p1") == "ok" and ask("finish") == "ok"
    }

    expect rows(ask("firings")).map(it => it.cut(' ').0) == ["b", "a"]
    expect ask("lag").starts_with("b at 0:00\n") and ask("forget b") == "ok"
    expect ask("lag") == "error: there's no such firing"
    expect ask("lag a").starts_with("a at 0:00\n")
  })
}

test "a burning firing keeps the curve that it started with" {
  with_server(() => {
    light("f", level, "top=p1")
    burn("p1", 0, 30, (_, it) => 12_500 + it % 2)
    expect ask("curve k 1000=0 1200=120 1400=120") == "ok"
    burn("p1", 31, 60, (_, it) => 12_500 + it % 2)
    expect row(ask("status"), "top") == "top p1 1:00 1250.00 60.00 0:00 1250.10"
    expect ask("curve k") == "1000.00=0.000\n1200.00=120.000\n1400.00=120.000\nok"
  })
}

test "a start that's refused changes nothing" {
  with_server(() => {
    expect ask("curve straight {straight}") == "ok"
    expect ask("start a missing top=p1") == "error: there's no such curve"
    expect ask("start a straight top=p1 top=p2") == "error: a shelf is listed twice"
    expect ask("start a straight top=p1 low=p1") == "error: a probe can be on only one shelf"
    expect ask("start a straight 2020-03-01T00:00:00Z") == "error: list each shelf as SHELF=PROBE"
    expect ask("start a straight 2999-01-01T00:00:00Z top=p1").starts_with("error: a start is")
    crowd = List.filled_by(65, i => "s{i}=p{i}").join(" ")
    expect ask("start a straight {crowd}") == "error: a firing has at most 64 shelves"
    expect ask("firings") == "firing  started  length  state\nok"
  })
}

test "when two people start a firing at once, only one succeeds" {
  with_server(() => {
    expect ask("curve straight {straight}") == "ok"
    replies =
      simulate(only: [], () => tasks.map_index(2, i => ask("start f{i} straight top=p1", "{i}")))
    expect replies.sorted() == ["error: finish the firing that's burning first", "ok"]
  })
}

test "a forgotten firing leaves nothing behind, and takes nothing from another" {
  with_server(() => {
    light("spring2", straight, "top=p1")
    ramp("p1", 0, 10, 1100, 1200)
    expect ask("forget spring2") == "error: finish the firing that's burning first"
    expect ask("finish") == "ok" and ask("favorite spring2") == "ok"
    expect ask("forget spring2") == "error: choose another favorite first"

    light("spring", straight, "top=p1")
    ramp("p1", 0, 20, 1100, 1200)
    expect ask("finish") == "ok" and ask("forget spring") == "ok"
    expect ask("status spring") == "error: there's no such firing"
    expect row(ask("stages spring2"), "climb") == "climb 0:00 0:10 1125 1175"

    light("spring", straight, "top=p1")
    ramp("p1", 0, 10, 1200, 1100)
    expect ask("stages").lines()[1..] == ["cooling  0:00   0:10  1175  1125", "ok"]
  })
}
