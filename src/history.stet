// The trusted readings of the firing that's burning, so that shelves can be compared at the same
// moment however late their readings arrive. A shelf is known by its position in the firing.
import server/store
import ./heatwork { period }
import ./units { coldest, Degrees, hottest, longest_firing, Name, Offset, Reading }

// A shelf's readings are summed up in bands of at most this width. So it only takes a few rows to
// bound days of a shelf that's fairly steady.
const widest_band: Degrees = 20

// Some temperatures all lie from `low` through `high`.
pub data Bounds { low: Degrees, high: Degrees }

fn Bounds.only(degrees: Degrees) -> Bounds { Bounds { low: degrees, high: degrees } }

fn Bounds.joined(self, other: Bounds) -> Bounds {
  Bounds { low: min(@low, other.low), high: max(@high, other.high) }
}

// The bounds of a shelf's two temperatures in `movement`, and the time of the first.
pub data Movements { first_at: Int, then: Bounds, now: Bounds }

data Batch { readings: List<Reading> = [] }  // those of one period, oldest first

// A probe's time on a shelf, and the offset that it began with.
data Stint { probe: Name, offset: Offset }

pub type History {
  batches: store.Table<(Int, Int), Batch> = store.Table(),  // by shelf and period
  // what each change of offset added, by shelf and the time of the first reading that had it
  steps: store.Table<(Int, Int), Degrees> = store.Table(),
  stints: store.Table<(Int, Int), Stint> = store.Table(),  // by shelf and the first reading's time
  bands: store.Table<(Int, Int), Bounds> = store.Table(),  // likewise
}

pub History is store.Tables

pub fn History.new() -> History { History {} }

pub fn History.add(edit self, shelf: Int, readings: [Reading]) {
  for reading in readings {
    key = (shelf, reading.at / period)
    var batch = @batches.get(key) else Batch {}
    batch.readings.push(reading)
    @batches.put(key, batch)
    @add_to_band(shelf, reading)
  }
}

fn History.add_to_band(edit self, shelf: Int, reading: Reading) {
  alone = Bounds.only(reading.temperature)
  if @bands.all().under(shelf).reversed().limit(1).to_list() is [(key, band)] {
    wider = band.joined(alone)
    if wider == band { return }
    if wider.high - wider.low <= widest_band { return @bands.put(key, wider) }
  }

  @bands.put((shelf, reading.at), alone)
}

pub fn History.add_step(edit self, shelf: Int, at: Int, step: Degrees) {
  if step != 0 { @steps.put((shelf, at), step) }
}

// From this time on, the shelf's readings and changes of offset are this probe's.
pub fn History.add_probe(edit self, shelf: Int, at: Int, probe: Name, offset: Offset) {
  // One that's put back may have been corrected while it was away.
  so_far = @stints.all().under(shelf).to_list()
  if so_far.first_where(((_, it)) => it.probe == probe) is some(((_, since), first)) {
    @add_step(shelf, at, offset - first.offset - @shift(shelf, since, at))
  }

  @stints.put((shelf, at), Stint { probe, offset })
}

fn History.probe_at(self, shelf: Int, at: Int) -> Name? {
  @stints.all().under(shelf).through((shelf, at)).reversed().limit(1).values().first()?.probe
}

// The later changes of offset of the probe that read at this time, each with its own time.
fn History.steps_after(self, shelf: Int, at: Int, until: Int) -> List<(Int, Degrees)> {
  steps = @steps.all().under(shelf).from((shelf, at + 1)).through((shelf, until))
  steps
    .map(row => (row.key().1, row.value()))
    .filter(((made_at, _)) => @probe_at(shelf, made_at) == @probe_at(shelf, at))
}

fn History.shift(self, shelf: Int, at: Int, until: Int) -> Degrees {
  @steps_after(shelf, at, until).sum(((_, step)) => step)
}

// What a reading would have been after its own probe's later changes of offset, through this time.
fn History.as_of(self, shelf: Int, reading: Reading, until: Int) -> Degrees {
  reading.temperature + @shift(shelf, reading.at, until)
}

// The temperatures at a shelf's `ends`. The first is corrected as its probe's latest was, so that a
// change of offset isn't a move.
pub fn History.movement(self, shelf: Int, from: Int, to: Int) -> (Degrees, Degrees)? {
  (first, last) = try @ends(shelf, from, to)
  (@as_of(shelf, first, last.at), last.temperature)
}

// Bounds on the shelf's movement from `since` to every time from `from` through `to`, or none if it
// has no reading to move from. They may be loose.
pub fn History.movements(self, shelf: Int, since: Int, from: Int, to: Int) -> Movements? {
  first = try @first_from(shelf, since)
  if first.at > to { return none }
  var shifted = Degrees(first.temperature), then = Bounds.only(shifted)
  for (made_at, step) in @steps_after(shelf, first.at, to) {
    shifted += step
    is_in_every_one = @ends(shelf, made_at, from) is not none
    then = if is_in_every_one { Bounds.only(shifted) } else { then.joined(Bounds.only(shifted)) }
  }

  Movements { first_at: first.at, then, now: @bounds(shelf, max(from, first.at), to) }
}

// These cover the shelf's last reading through `from`, and all of those after it through `to`.
fn History.bounds(self, shelf: Int, from: Int, to: Int) -> Bounds {
  var found: Bounds? = none
  for row in @bands.all().under(shelf).through((shelf, to)).reversed() {
    wider = row.value().joined(found else row.value())
    if row.key().1 <= from { return wider }
    found = wider
  }

  // Those readings were saved before the server kept bands.
  Bounds { low: coldest, high: hottest }
}

// A shelf's first and last readings from one time through another, or none if it has none.
pub fn History.ends(self, shelf: Int, from: Int, to: Int) -> (Reading, Reading)? {
  first = try @first_from(shelf, from)
  if first.at > to { return none }
  (first, try @last_through(shelf, to))
}

pub fn History.latest(self, shelf: Int) -> Reading? { @last_through(shelf, longest_firing) }

pub fn History.has_several(self, shelf: Int) -> Bool {
  @ends(shelf, 0, longest_firing) is some((first, last)) and first.at < last.at
}

fn History.first_from(self, shelf: Int, from: Int) -> Reading? {
  for row in @batches.all().under(shelf).from((shelf, from / period)) {
    batch = row.value()
    if batch.readings.first_where(it => it.at >= from) is some(found) { return found }
  }

  none
}

fn History.last_through(self, shelf: Int, to: Int) -> Reading? {
  for row in @batches.all().under(shelf).through((shelf, to / period)).reversed() {
    batch = row.value()
    if batch.readings.last_where(it => it.at <= to) is some(found) { return found }
  }

  none
}

pub fn History.forget_from(edit self, shelf: Int, from: Int) {
  for key in @batches.all().under(shelf).from((shelf, from / period)).keys() {
    _ = @batches.update(key, batch => batch.readings.retain(it => it.at < from))
  }

  for key in @steps.all().under(shelf).from((shelf, from)).keys() { @steps.remove(key) }
  for key in @stints.all().under(shelf).from((shelf, from)).keys() { @stints.remove(key) }
  for key in @bands.all().under(shelf).from((shelf, from)).keys() { @bands.remove(key) }
}

// Forgets a shelf's last readings, as far back as they're all from `low` through `high`, each by
// its own probe's latest offset.
pub fn History.forget_last_within(edit self, shelf: Int, low: Degrees, high: Degrees) {
  kept = @last_outside(shelf, low, high)
  @forget_from(shelf, kept.map(it => it.at + 1) else 0)
}

fn History.last_outside(self, shelf: Int, low: Degrees, high: Degrees) -> Reading? {
  for row in @batches.all().under(shelf).reversed() {
    batch = row.value()
    found = batch.readings.last_where(it => not (low <= @as_of(shelf, it, longest_firing) <= high))
    return found else continue
  }

  none
}

pub fn History.clear(edit self) {
  @batches.clear()
  @steps.clear()
  @stints.clear()
  @bands.clear()
}
