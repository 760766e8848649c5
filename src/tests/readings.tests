// What a probe is told about each reading, and the heatwork and marks that are saved from them.
import tasks
import server/scenarios { set_disk_fault, udp_connect_to, wait }
import ../datagram { Datagram }
import ../main { with_server }
import ../samples { lit_at }
import ./plain { agree, Change, plain_marks, Sent, Wait }
import ./rig { name_of, Rig, ShelfNumber }
import ./scene { ask, light, row, send, send_datagram, straight }

with scenarios

test "readings add up to heatwork, and a gap makes it a range" {
  with_server(() => {
    light("spring", straight, "top=p1 bottom=p2")
    expect send_datagram("p1 {lit_at} 1119\n") == "ok {lit_at}"
    expect send("p1", 2, "1121") == "ok"
    expect row(ask("status"), "top") == "top p1 0:02 1121.00 4.00 0:00 1121.00"
    expect send("p1", 14, "1120") == "ok"
    expect row(ask("status"), "top") == "top p1 0:14 1120.00 23.00..33.20 0:12 1121.00"
  })
}

test "a reading that's repeated, late or mistimed is answered and not counted" {
  with_server(() => {
    expect send("p1", 0, "1119") == "idle"
    light("spring", straight, "top=p1")
    expect [send("p1", 0, "1119"), send("p1", 2, "1121")] == ["ok", "ok"]
    before = row(ask("status"), "top")

    expect send("p1", 2, "1121") == "old"
    expect send("p1", 1, "1700") == "old"
    expect send("p1", -1, "20") == "old"
    expect send("p9", 3, "1120") == "unknown"
    expect send("p1", 14 * 24 * 60 + 1, "1120") == "overdue"
    expect send_datagram("p1 {Int.max_value()} 1120") == "ahead {Int.max_value()}"
    expect send_datagram("p1 1120") == ""
    expect row(ask("status"), "top") == before

    expect ask("finish") == "ok"
    expect send("p1", 3, "1120") == "idle"
  })
}

test "a probe with no clock uses the server's" {
  with_server(() => {
    expect ask("curve straight {straight}") == "ok" and ask("start spring straight top=p1") == "ok"
    expect send_datagram("p1 now 20") == "ok now"
    wait(1m)
    expect send_datagram("p1 now 21") == "ok now"
    expect row(ask("status"), "top") == "top p1 0:01 21.00 0.00 0:00 21.00"
  })
}

test "a probe's clock may be a minute ahead, and no more" {
  var rig = Rig()
  datagrams =
    [61, 60].map(it => Datagram { probe: "0", unix_seconds: lit_at + it, temperature: 20 })
  expect rig.state.record_all(datagrams, Moment.from_seconds(lit_at)) == [:ahead, :ok]
}

// ## Races and failures

test "when a reading arrives several times at once, it counts once" {
  with_server(() => {
    light("spring", straight, "top=p1")
    expect send("p1", 0, "1119") == "ok"
    for i in 0..3 { udp_connect_to("{i}", 8091) }
    answers = simulate(only: [], () => tasks.map_index(3, i => send("p1", 2, "1121", "{i}")))
    expect answers.sorted() == ["ok", "old", "old"]
    expect row(ask("status"), "top") == "top p1 0:02 1121.00 4.00 0:00 1121.00"
  })
}

test "when several probes send at once, each is told about its own reading" {
  with_server(() => {
    light("spring", straight, "top=p1 bottom=p2 door=p3")
    expect send("p3", 1, "20") == "ok"
    sent = [("p1", "20"), ("p2", "-999"), ("p3", "20"), ("p4", "20")]
    for (probe, _) in sent { udp_connect_to(probe, 8091) }
    answers = simulate(
      only: [],
      () => tasks.map(sent, ((probe, degrees)) => send(probe, 1, degrees, probe)),
    )
    expect answers == ["ok", "failed", "old", "unknown"]
  })
}

test "a reading that can't be saved can be sent again" {
  with_server(() => {
    light("spring", straight, "top=p1")
    set_disk_fault(:full)
    expect send("p1", 0, "20") == "retry"
    set_disk_fault(:ok)
    expect send("p1", 0, "20") == "ok"
  })
}

test "whatever fails, an acknowledged reading is kept, and sending it again counts it once" {
  with_server(() => {
    light("spring", straight, "top=p1")
    expect send("p1", 0, "1119") == "ok"
    answer = simulate(() => send("p1", 2, "1121"))

    udp_connect_to("again", 8091)
    second_answer = send("p1", 2, "1121", "again")
    expect second_answer == "old" or (second_answer == "ok" and answer != "ok")
    expect row(ask("status", "later"), "top") == "top p1 0:02 1121.00 4.00 0:00 1121.00"
  })
}

// ## Saved marks

type Event =
  | reads(ShelfNumber, Wait, Change)
  | repeats(ShelfNumber, Wait)
  | breaks(ShelfNumber)
  | spare(ShelfNumber)

// `waiting` are the repeats that come after `trusted`. `sound` leaves out what was found stuck.
data PlainShelf {
  probe: Int,
  trusted: List<Sent>,
  sound: List<Sent>,
  waiting: List<Sent> = [],
  has_failed: Bool = false,
  has_read: Bool = true,     // whether its probe has sent anything
  has_trusted: Bool = true,  // whether the last of `trusted` is its probe's
}

// `latest` has each working probe's latest trusted reading.
fn PlainShelf.send(edit self, edit rig: Rig, wait: Int, change: Int, latest: [Sent]) {
  last = @waiting.last() else @trusted[@trusted.size - 1]
  sent = Sent { minute: last.minute + wait, tenths: last.tenths + change }
  if not @has_failed { @judge(sent, latest) }
  expect rig.send(@probe, sent.minute, sent.tenths) == if @has_failed { :failed } else { :ok }
  expect rig.send(@probe, sent.minute, sent.tenths) == if @has_failed { :failed } else { :old }
}

fn PlainShelf.judge(edit self, sent: Sent, latest: [Sent]) {
  previous = @waiting.last() else @sound.last() else sent
  is_repeat = previous != sent and previous.tenths == sent.tenths
  @waiting.push(sent)

  var repeated_for = 0, since = @sound.last()?.minute else sent.minute
  for it in @waiting {
    repeated_for += min(it.minute - since, 2)
    since = it.minute
  }

  is_stuck = is_repeat and repeated_for >= 15
  is_jump = (sent.tenths - previous.tenths).abs() > 300 + 200 * (sent.minute - previous.minute)
  is_vouched_for = not @has_read and latest.any(it => agree(it, sent))
  @has_read = true
  @has_failed = is_stuck or (is_jump and not is_vouched_for) or sent.tenths < -500
  if @has_failed { @waiting.clear() }
  while is_stuck and @sound.last() is some(it) and (it.tenths - sent.tenths).abs() <= 10 {
    _ = @sound.pop()
  }

  if not is_repeat {
    @has_trusted = true
    @sound.extend(@waiting)
    @trusted.append(replace(edit @waiting, []))
  }
}

// A jump, or a reading that's out of range if a spare has no recent one to jump from.
fn PlainShelf.break_down(edit self, edit rig: Rig, latest: [Sent]) {
  @send(edit rig, 1, if @sound.last() == @trusted.last() { 501 } else { -15_000 }, latest)
}

// So few events can't take a shelf 50 degrees from another, so the rule for a still probe is idle.
test "each shelf's saved marks are those of its trusted readings" (events: [Event]) {
  var rig = Rig()
  var shelves = List.filled_by(3, probe => {
    first = Sent { minute: 0, tenths: 11_000 + 1000 * probe }
    PlainShelf { probe, trusted: [first], sound: [first] }
  })

  for shelf in shelves {
    expect rig.send(shelf.probe, 0, shelf.trusted[0].tenths) == :ok
  }

  for number, event in events.first_items(12) {
    working = shelves.filter(it => it.has_trusted and not it.has_failed)
    latest = working.filter_map(it => it.trusted.last())
    match event {
      :reads(shelf, wait, change) => shelves[shelf].send(edit rig, wait, change, latest)
      :repeats(shelf, wait) => for _ in 0..6 { shelves[shelf].send(edit rig, wait, 0, latest) }
      :breaks(shelf) => {
        shelves[shelf].break_down(edit rig, latest)

        // A jump that's vouched for does take its shelf that far, so it's the last event.
        if not shelves[shelf].has_failed { break }
      }
      :spare(shelf) => {
        rig.replace(shelf, 3 + number)
        shelves[shelf] = PlainShelf {
          ..shelves[shelf],
          probe: 3 + number,
          waiting: [],
          has_failed: false,
          has_read: false,
          has_trusted: false,
        }
      }
    }
  }

  for index, shelf in shelves {
    expect rig.state.marks_of("f", name_of(index)) == plain_marks(shelf.trusted)
  }

  rig.finish()
  for index, shelf in shelves {
    expect rig.state.marks_of("f", name_of(index)) == plain_marks(shelf.trusted + shelf.waiting)
  }
}

test "a day's marks come back in order, and apart from those of a shelf with a longer name" {
  var rig = Rig(["top", "top2"])
  days =
    [1440, 30].map(it => [Sent { minute: 0, tenths: 12_000 }, Sent { minute: it, tenths: 13_000 }])
  for probe, day in days {
    for sent in day { expect rig.send(probe, sent.minute, sent.tenths) == :ok }
  }

  expect rig.state.marks_of("f", "top") == plain_marks(days[0])
  expect rig.state.marks_of("f", "top2") == plain_marks(days[1])
}
