// Gathers what the other shelves show about one probe's reading.
import ./history { History }
import ./probe { Evidence, stuck_after }
import ./shelf { Shelf }
import ./units { Degrees, Elapsed, Heard }

// A kiln that's cooler than this may rest at one temperature, so no probe in it is taken to be
// stuck.
const lit_from: Degrees = 100

// A working probe vouches for a spare's first reading if its own latest is this close to it, in
// degrees and in seconds.
const agrees_within: Degrees = 50
const agrees_for = 5 * 60

// The reading is from the probe on the shelf at `index`, and hasn't been recorded yet.
pub fn about(shelves: [Shelf], history: History, index: Size, heard: Heard) -> Evidence {
  require index < shelves.size
  claim result.is_lit
    == (heard.temperature >= 100 or has_hot_probe_around(shelves, history, heard.at))
  claim result.stuck_since == stuck_since(shelves, history, index, heard)
  claim result.is_vouched_for
    == (not shelves[index].probe.has_read() and another_agrees(shelves, index, heard))

  Evidence {
    is_lit: heard.temperature >= lit_from or is_lit_around(shelves, history, heard.at),
    stuck_since: stuck_since(shelves, history, index, heard),
    is_vouched_for: vouches_for_spare(shelves, index, heard),
  }
}

// If the other shelves have left this probe behind, returns when its still stretch began.
pub fn stuck_since(shelves: [Shelf], history: History, index: Size, heard: Heard) -> Elapsed? {
  require index < shelves.size

  // The probe is measured against all of the other working shelves, and no failed one.
  spec working =
    range_list(0, shelves.size).filter(it => it != index and shelves[it].probe.failure is none)
  claim result == shelves[index].probe.stillness.stuck_since(heard, history, index, working)

  var others = List<Int>()
  for other, shelf in shelves {
    invariant others
      == range_list(0, other).filter(it => it != index and shelves[it].probe.failure is none)

    if other != index and not shelf.has_failed() { others.push(other) }
  }

  shelves[index].probe.stillness.stuck_since(heard, history, index, others)
}

// This is what gives away a probe that's stuck at room temperature. A hot probe that has never
// moved doesn't count, since it may be the stuck one.
fn is_lit_around(shelves: [Shelf], history: History, at: Elapsed) -> Bool {
  claim result == has_hot_probe_around(shelves, history, at)

  any index, shelf in shelves {
    not shelf.has_failed()
      and shelf.probe.latest is some(latest)
      and latest.temperature >= lit_from
      and (at - latest.at).abs() <= stuck_after
      and history.has_moved(index)
  }
}

// The reading that a spare's first is checked against may be the false one.
fn vouches_for_spare(shelves: [Shelf], index: Size, heard: Heard) -> Bool {
  require index < shelves.size
  claim result == (not shelves[index].probe.has_read() and another_agrees(shelves, index, heard))

  not shelves[index].probe.has_read() and shelves.any(shelf => {
    shelf.own_trusted() is some(latest)
      and (heard.temperature - latest.temperature).abs() <= agrees_within
      and (heard.at - latest.at).abs() <= agrees_for
  })
}

// ## The rules as README.md gives them, for claims

// Some working probe's latest reading is 100 degrees or more, and within 15 minutes of this time,
// and the probe has moved.
pub spec fn has_hot_probe_around(shelves: [Shelf], history: History, at: Int) -> Bool {
  any index, shelf in shelves {
    shelf.probe.failure is none
      and shelf.probe.latest is some(latest)
      and latest.temperature >= 100
      and at - 15 * 60 <= latest.at <= at + 15 * 60
      and history.has_moved(index)
  }
}

// Another working probe's latest trusted reading is within 50 degrees and 5 minutes of this one.
pub spec fn another_agrees(shelves: [Shelf], index: Int, heard: Heard) -> Bool {
  any other, shelf in shelves {
    other != index
      and shelf.probe.failure is none
      and shelf.own_trusted() is some(latest)
      and -5000 <= heard.temperature.units - latest.temperature.units <= 5000
      and -300 <= heard.at - latest.at <= 300
  }
}
