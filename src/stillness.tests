// The search through late readings has to find just what a look at every minute would.
import ./history { Entry }

type Minute = Int where 0 <= it <= 120
type Minutes = Int where 1 <= it <= 40

// In tenths of a degree from the still probe's first reading, and often close to a limit.
type Near = Int where -15 <= it <= 15
type Place = beside(Near) | above(Near) | below(Near) | far_above(Near) | far_below(Near)

// A shelf goes to each place in turn, at 20 degrees a minute, and waits there.
data Stop { place: Place, minutes: Minutes, is_silent: Bool }

type Added = Int where -300 <= it <= 300  // in tenths of a degree
data Correction { minute: Minute, added: Added }
data Route { start: Place, stops: [Stop; 4], correction: Correction? }

fn Place.tenths(self) -> Int {
  match self {
    :beside(near) => near
    :above(near) => 500 + near
    :below(near) => -500 + near
    :far_above(near) => 1000 + near
    :far_below(near) => -1000 + near
  }
}

fn heard_at(minute: Int, tenths: Int, added: Int = 0) -> Heard {
  sent = Degrees.units(90_000 + 10 * tenths)
  Heard { at: Elapsed(60 * minute), sent, temperature: Celsius(sent + Degrees.units(10 * added)) }
}

fn History.send(edit self, shelf: Int, minute: Int, tenths: Int, correction: Correction?) {
  added = if correction is some(it) and it.minute <= minute { it.added } else { 0 }
  heard = heard_at(minute, tenths, added)
  last_offset = if correction?.minute == minute { 0 } else { heard.offset() }
  trusted = [heard.reading()]
  @record(shelf, Entry { probe: "p", heard, last_offset, outcome: :trusted(trusted) })
}

fn History.follow(edit self, shelf: Int, route: Route) {
  var minute = 0, tenths = route.start.tenths()
  for stop in route.stops {
    for _ in 0..stop.minutes {
      if not stop.is_silent { @send(shelf, minute, tenths, route.correction) }
      tenths += (stop.place.tenths() - tenths).clamp(-200, 200)
      minute += 1
    }
  }
}

type Flicker = Int where -10 <= it <= 10  // in tenths of a degree

test "late readings give a still probe away just if most shelves had left it at one of their minutes" (
  routes: [Route],
  flicker: Flicker,
  correction: Correction?,
  late: [Minute; 2],
) {
  var history = History(), stillness = Stillness()
  for minute in 0..=120 {
    stillness.add(heard_at(minute, flicker * (minute % 2)))
    history.send(0, minute, flicker * (minute % 2), correction)
  }

  others = List.filled_by(min(routes.size, 5), it => it + 1)
  for other in others { history.follow(other, routes[other - 1]) }
  for minute in late { stillness.note_other_shelf(Elapsed(60 * minute)) }

  next = heard_at(121, 0)
  is_left_now = is_left_behind(Movement { then: 900, now: 900 }, 0, next.at, history, others)
  was_left = any minute in max(min(late[0], late[1]), 30)..max(late[0], late[1]) + 1 {
    history.movement(0, 0, 60 * minute) is some(own)
      and is_left_behind(own, 0, 60 * minute, history, others)
  }

  expect (stillness.stuck_since(next, history, 0, others) == 0) == (is_left_now or was_left)
}
