// Targets, and what `ready` says about when to shut off.
import tasks
import server/scenarios { power_loss, start, wait }
import ../heatwork { Heatwork }
import ../main { with_server }
import ../refusal { Refusal }
import ../samples { exactly }
import ../target { Amount, Setting }
import ./plain { log_of, Phase }
import ./rig { flicker, name_of, Rig }
import ./scene {
  ask, burn, cool_with_top_stuck, flickering, level, light, lines_about, porcelain, ready, row,
  rows, send_datagram, spoiled, stepped,
}

with scenarios

// ## Setting them

test "targets are only for the firing that's burning" {
  with_server(() => {
    expect ask("ready") == "error: no firing is burning"
    light("spring", stepped)
    expect ask("target top=50") == "ok" and ask("finish") == "ok"
    expect ask(each("ready", "target top=50")) == "error: no firing is burning"
    light("summer", stepped)
    expect ready()[0] == "top 0:00 0.00 - - - no target"
  })
}

test "an amount may have an exponent, or a zero after its hundredths" {
  with_server(() => {
    light("f", level, "top=p1 bottom=p2")
    burn("p1 p2", 0, 30, (_, it) => 12_500 + it % 2)
    expect ask("target top=1e3 bottom=1.230") == "ok"
    expect rows(ask("ready"))[1..5] == [
      "top 0:30 30.00 1000.00 3% 16:40 short",
      "bottom 0:30 30.00 1.23 2439% - over",
      "if held, shut off at 16:40",
      "bottom would be over by then",
    ]
  })
}

test "when several people set targets at once, none is lost, and none is half set" {
  with_server(() => {
    light("spring", stepped)
    lines = ["target top=1 middle=1", "target middle=2 top=2", "target bottom=3"]
    replies = simulate(only: [], () => tasks.map_index(3, i => ask(lines[i], "{i}")))
    expect replies == ["ok", "ok", "ok"]
    targets = ready()[..3].map(it => Text(it.words().list()[3])).join(" ")
    expect targets is "1.00 1.00 3.00" | "2.00 2.00 3.00"
  })
}

fn Rig.all_targets(self) -> List<Heatwork?> { List.filled_by(3, it => @state.target(name_of(it))) }

test "setting some targets keeps the others, and they last until the firing is finished" {
  var rig = Rig()
  rig.state.set_targets([Setting { shelf: "0", amount: 1 }, Setting { shelf: "1", amount: 2 }])
  rig.state.set_targets([
    Setting { shelf: "1", amount: none },
    Setting { shelf: "2", amount: 0.01 },
  ])
  rig.replace(0, 3)
  expect rig.all_targets() == [exactly(3_600_000), none, exactly(36_000)]

  rig.finish()
  expect rig.state.set_targets([Setting { shelf: "0", amount: 1 }]) fails :not_burning
  expect rig.all_targets() == [none, none, none]
}

test "no target is set if a shelf is unknown or repeated" {
  var rig = Rig()
  first = Setting { shelf: "0", amount: 1 }
  expect rig.state.set_targets([first, Setting { shelf: "3", amount: none }]) fails :no_such_shelf
  expect rig.state.set_targets([first, Setting { shelf: "0", amount: none }]) fails :shelf_twice
  expect rig.all_targets() == [none, none, none]
}

fn fire_dead() {
  light("dead", stepped)
  cool_with_top_stuck(from: 13_900)
  expect ask("finish") == "ok"
}

test "a target that's refused changes nothing" {
  with_server(() => {
    fire_dead()
    light("spring", porcelain, "top=p1")
    burn("p1", 0, 30, (_, it) => 12_500 + it % 2)
    expect ask("finish") == "ok"
    light("new", stepped)
    burn("p1 p2 p3", 0, 30, (probe, it) => flickering(probe, it, bottom: 9000))
    expect ask("target top=1470") == "ok"
    before = ready()
    refusals: List<(Str, Refusal)> = [
      ("target", :bad_arguments),
      ("target top=50 door=5", :no_such_shelf),
      ("target top=50 top=60", :shelf_twice),
      ("target top=0", :bad_target),
      ("target top=1.234", :bad_target),
      ("target dead 0:52", :bad_time),
      ("target dead 0:00", :nothing_to_copy),
      ("target dead 1:05", :nothing_to_copy),
      ("target new 0:30", :not_finished),
      ("target missing 0:30", :no_such_firing),
      ("target spring 0:30", :target_curve),
    ]

    for (line, reason) in refusals {
      expect ask(line) == "error: {reason.message}" and ready() == before
    }

    expect ask("finish") == "ok"
    for line in ["ready", "target top=50", "target dead 1:00"] {
      expect ask(line) == "error: no firing is burning"
    }
  })
}

// ## When to shut off

test "the master reads how far each shelf is from its target, also after a restart" {
  with_server(() => {
    light("spring", stepped)
    burn("p1 p2 p3", 0, 30, (probe, it) => flickering(probe, it))
    expect ready() == [
      "top 0:30 30.00 - - - no target",
      "middle 0:30 30.00 - - - no target",
      "bottom 0:30 15.00 - - - no target",
      "no shut-off time yet, not counting top middle bottom",
    ]

    expect ask("target top=40 middle=58.5 bottom=30") == "ok"
    power_loss()
    start([])
    expect ready("later") == [
      "top 0:30 30.00 40.00 75% 0:40 short",
      "middle 0:30 30.00 58.50 51% 0:59 short",
      "bottom 0:30 15.00 30.00 50% 1:00 short",
      "if held, shut off at 1:00",
      "top would be over by then",
    ]
  })
}

test "it's time to shut off once the last shelf has reached its target" {
  with_server(() => {
    light("spring", stepped)
    expect ask("target top=40 middle=58.5 bottom=30") == "ok"
    burn("p1 p2 p3", 0, 44, (probe, it) => flickering(probe, it))
    expect ready()[0] == "top 0:44 44.00 40.00 110% - reached"
    burn("p1 p2 p3", 45, 45, (probe, it) => flickering(probe, it))
    expect ready()[0] == "top 0:45 45.00 40.00 112% - over"
    burn("p1 p2 p3", 46, 59, (probe, it) => flickering(probe, it))
    expect ready()[3..] == ["if held, shut off at 1:00", "top would be over by then"]
    burn("p1 p2 p3", 60, 60, (probe, it) => flickering(probe, it))
    expect ready() == [
      "top 1:00 60.00 40.00 150% - over",
      "middle 1:00 60.00 58.50 102% - reached",
      "bottom 1:00 30.00 30.00 100% - reached",
      "shut off now",
    ]
  })
}

test "there's no shut-off time while a shelf that counts might need over 24 hours" {
  with_server(() => {
    light("spring", stepped)
    burn("p1 p2 p3", 0, 30, (probe, it) => flickering(probe, it, bottom: 9000))
    expect ask("target top=1470 middle=1470.01 bottom=5") == "ok"
    expect ready() == [
      "top 0:30 30.00 1470.00 2% 24:30 short",
      "middle 0:30 30.00 1470.01 2% - short",
      "bottom 0:30 0.00 5.00 0% - short",
      "no shut-off time yet",
    ]

    expect ask("target middle=none bottom=none") == "ok"
    expect ready()[3..] == ["if held, shut off at 24:30, not counting middle bottom"]
  })
}

// p1 sends nothing from 0:11 to 0:19.
fn burn_with_gap() {
  burn("p1 p2 p3", 0, 30, (probe, minute) => {
    if probe == "p1" and 11 <= minute <= 19 { none } else { flickering(probe, minute, top: 11_750) }
  })
}

test "a gap makes the time a range" {
  with_server(() => {
    light("gappy", stepped)
    burn_with_gap()
    expect ask("target top=22.5") == "ok"
    expect ready()[0] == "top 0:30 20.46..24.56 22.50 90..110% 0:30..0:33 unsure, because of a gap"
    expect ask("target top=45") == "ok"
    expect ready()[0] == "top 0:30 20.46..24.56 45.00 45..55% 0:57..1:03 short"
    expect ready()[3..] == ["if held, shut off at 0:57..1:03, not counting middle bottom"]
  })
}

test "a spoiled shelf doesn't count, and the advice says so" {
  with_server(() => {
    light("dead", stepped)
    cool_with_top_stuck(from: 13_900)
    expect ask("target top=55 middle=55 bottom=55") == "ok"
    expect ready() == [
      "top - - - - - left out: {spoiled}",
      "middle 1:00 60.00 55.00 109% - reached",
      "bottom 1:00 60.00 55.00 109% - reached",
      "shut off now, not counting top",
    ]

    expect lines_about(:spoilage, ask("ready"))[1..] == lines_about(:spoilage, ask("status"))
  })
}

test "ready leaves out the shelves that lag does, and ends with the lines from status" {
  with_server(() => {
    expect ask("curve short 1000=0 1200=60") == "ok"
    expect ask("start spring short top=p1 middle=p2 bottom=p3") == "ok"
    expect ask("target top=40 middle=40 bottom=40") == "ok"
    expect send_datagram("p2 now -999") == "failed now"
    expect row(ask("ready"), "top") == "top 0:00 0.00 40.00 0% - short"

    wait(21m)
    expect send_datagram("p1 now 1250") == "ok now"
    expect ask("ready") == """
      spring
      shelf   at    heatwork     target  of-target  due         state
      top     0:21  0.00..21.00  40.00   0..53%     0:40..1:01  short
      middle  -     -            -       -          -           left out: its probe failed
      bottom  -     -            -       -          -           left out: its readings stopped
      if held, shut off at 0:40..1:01, not counting middle bottom
      probe p2 failed at 0:00: read -999.00, which is out of range
      top went above the curve's last point, so its heatwork may be too low
      bottom has had no reading for 0:21
      ok
      """
  })
}

test "targets change no other report, and ready leaves out just the shelves that lag does" (
  phases: [Phase],
  amounts: [Amount?; 3],
) {
  var plain = Rig()
  for probe in 0..3 { plain.send_all(probe, 0, 5, it => 11_000 + it) }
  plain.fire_again(["0", "1", "2"])
  plain.state.choose_favorite("f")
  var aimed = copy plain
  aimed.state.copy_targets("f", 1)
  for probe in 0..3 {
    for it in log_of(probe, phases.first_items(3)) {
      tenths = it.tenths + 2000
      expect aimed.send(probe, it.minute, tenths) == plain.send(probe, it.minute, tenths)
    }

    aimed.state.set_targets([Setting { shelf: name_of(probe), amount: amounts[probe] }])
    expect aimed.other_reports() == plain.other_reports()
  }

  ready = aimed.ask(:ready)
  lag = aimed.ask(:lag(none))
  var uncounted = List<Text>()
  for shelf in 0..3 {
    reason = lag[2 + shelf].cut_text("left out: ").1
    expect ready[2 + shelf].cut_text("left out: ").1 == reason
    if reason is not none or amounts[shelf] is none { uncounted.push("{shelf}") }
  }

  expect (ready[5].cut_text(", not counting ").1 else "") == uncounted.join(" ")
}

// ## Copying them

test "targets are copied from the shelves that were still reading, and outlive that firing" {
  with_server(() => {
    light("old", stepped)
    burn("p1 p2 p3", 0, 60, failing: "p1", tenths_at: (probe, minute) => match (probe, minute) {
      ("p1", 55) => 250
      ("p2", 41..=60) => none
      else => flickering(probe, minute)
    })

    expect lines_about(:failures, ask("status")).size == 1 and ask("finish") == "ok"
    light("new", stepped)
    burn("p1 p2 p3", 0, 30, (probe, it) => flickering(probe, it))
    for line in ["target middle=10", "target old 0:50", "forget old"] { expect ask(line) == "ok" }
    expect ready() == [
      "top 0:30 30.00 50.00 60% 0:50 short",
      "middle 0:30 30.00 - - - no target",
      "bottom 0:30 15.00 25.00 60% 0:50 short",
      "if held, shut off at 0:50, not counting middle",
    ]
  })
}

test "a copied range stays a range, and has to be reached at its high end" {
  with_server(() => {
    light("gappy", stepped)
    burn_with_gap()
    expect ask("finish") == "ok"
    light("new", stepped)
    burn("p1 p2 p3", 0, 30, (probe, it) => flickering(probe, it, top: 11_750))
    expect ask("target gappy 0:30") == "ok"
    expect ready() == [
      "top 0:30 22.51 20.46..24.56 91..111% 0:30..0:33 unsure, because of a gap",
      "middle 0:30 30.00 30.00 100% - reached",
      "bottom 0:30 15.00 15.00 100% - reached",
      "if held, shut off at 0:30..0:33",
    ]

    burn("p1 p2 p3", 31, 32, (probe, it) => flickering(probe, it, top: 11_750))
    expect ready()[3] == "if held, shut off at 0:32..0:33"
    burn("p1 p2 p3", 33, 33, (probe, it) => flickering(probe, it, top: 11_750))
    expect ready()[3..] == ["shut off now"]
  })
}

test "no target is copied from a spoiled shelf" {
  with_server(() => {
    fire_dead()
    light("new", stepped)
    burn("p1 p2 p3", 0, 30, (probe, it) => flickering(probe, it))
    expect ask("target dead 1:00") == "ok"
    expect ready() == [
      "top 0:30 30.00 - - - no target",
      "middle 0:30 30.00 60.00 50% 1:00 short",
      "bottom 0:30 15.00 60.00 25% 2:00 short",
      "if held, shut off at 2:00, not counting top",
      "middle would be over by then",
    ]
  })
}

test "targets are copied by the shelves' names, and aren't rounded" {
  var rig = Rig()
  for probe in 0..3 { rig.send_all(probe, 0, 7, it => 11_000 + 100 * probe + it) }
  rig.fire_again(["2", "door", "0"])
  rig.state.copy_targets("f", 1)
  had = rig.state.marks_by_shelf("f").map(it => it[0].heatwork)
  expect had[0].low % 36_000 != 0
  expect rig.all_targets() == [had[0], none, had[2]] and rig.state.target("door") is none
}

test "a shelf gives a target unless it certainly had no heatwork yet" {
  var rig = Rig()
  rig.send_all(0, 0, 5, flicker)
  expect [rig.send(1, 0, 9900), rig.send(1, 5, 9901)] == [:ok, :ok]
  rig.fire_again(["0", "1"])
  rig.state.copy_targets("f", 1)
  expect rig.state.target("0") is none and rig.state.target("1")?.low == 0
}

test "a spoiled shelf gives no target, even from before it stuck and with no spare" {
  var rig = Rig()
  for other in [1, 2] { rig.send_all(other, 0, 40, it => 11_000 + 30 * it) }
  rig.send_all(0, 0, 9, it => 11_000 + 30 * it)
  rig.send_all(0, 10, 39, it => 11_300 + it % 2)
  expect rig.send(0, 40, 11_300) == :failed
  rig.fire_again(["0", "1"])
  rig.state.copy_targets("f", each(1, 7))
  expect rig.state.target("0") is none and rig.state.target("1") is not none
}
