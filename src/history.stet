// The trusted readings of the firing that's burning, so that shelves can be compared at the same
// moment however late their readings arrive. A shelf is known by its position in the firing.
import server/store
import ./heatwork { period }
import ./units { Degrees, longest_firing, Name, Offset, Reading }

data Batch { readings: List<Reading> = [] }  // those of one period, oldest first

// A probe's time on a shelf, and the offset that it began with.
data Stint { probe: Name, offset: Offset }

pub type History {
  batches: store.Table<(Int, Int), Batch> = store.Table(),  // by shelf and period
  // what each change of offset added, by shelf and the time of the first reading that had it
  steps: store.Table<(Int, Int), Degrees> = store.Table(),
  stints: store.Table<(Int, Int), Stint> = store.Table(),  // by shelf and the first reading's time
}

pub History is store.Tables

pub fn History.new() -> History { History {} }

pub fn History.add(edit self, shelf: Int, readings: [Reading]) {
  for reading in readings {
    key = (shelf, reading.at / period)
    var batch = @batches.get(key) else Batch {}
    batch.readings.push(reading)
    @batches.put(key, batch)
  }
}

pub fn History.add_step(edit self, shelf: Int, at: Int, step: Degrees) {
  if step != 0 { @steps.put((shelf, at), step) }
}

// From this time on, the shelf's readings and changes of offset are this probe's.
pub fn History.add_probe(edit self, shelf: Int, at: Int, probe: Name, offset: Offset) {
  // One that's put back may have been corrected while it was away.
  so_far = @stints.all().under(shelf).to_list()
  if so_far.first_where(((_, it)) => it.probe == probe) is some(((_, since), first)) {
    @add_step(shelf, at, offset - first.offset - @shift(shelf, since, at))
  }

  @stints.put((shelf, at), Stint { probe, offset })
}

fn History.probe_at(self, shelf: Int, at: Int) -> Name? {
  @stints.all().under(shelf).through((shelf, at)).reversed().limit(1).values().first()?.probe
}

// How far the offset of the probe that read at one time had changed on this shelf by another.
fn History.shift(self, shelf: Int, at: Int, until: Int) -> Degrees {
  steps = @steps.all().under(shelf).from((shelf, at + 1)).through((shelf, until)).to_list()
  steps
    .filter((((_, made_at), _)) => @probe_at(shelf, made_at) == @probe_at(shelf, at))
    .sum(((_, step)) => step)
}

// What a reading would have been after its own probe's later changes of offset, through this time.
fn History.as_of(self, shelf: Int, reading: Reading, until: Int) -> Degrees {
  reading.temperature + @shift(shelf, reading.at, until)
}

// The temperatures at a shelf's `ends`. The first is corrected as its probe's latest was, so that a
// change of offset isn't a move.
pub fn History.movement(self, shelf: Int, from: Int, to: Int) -> (Degrees, Degrees)? {
  (first, last) = try @ends(shelf, from, to)
  (@as_of(shelf, first, last.at), last.temperature)
}

// A shelf's first and last readings from one time through another, or none if it has none.
pub fn History.ends(self, shelf: Int, from: Int, to: Int) -> (Reading, Reading)? {
  first = try @first_from(shelf, from)
  if first.at > to { return none }
  (first, try @last_through(shelf, to))
}

pub fn History.latest(self, shelf: Int) -> Reading? { @last_through(shelf, longest_firing) }

pub fn History.has_several(self, shelf: Int) -> Bool {
  @ends(shelf, 0, longest_firing) is some((first, last)) and first.at < last.at
}

fn History.first_from(self, shelf: Int, from: Int) -> Reading? {
  for row in @batches.all().under(shelf).from((shelf, from / period)) {
    batch = row.value()
    if batch.readings.first_where(it => it.at >= from) is some(found) { return found }
  }

  none
}

fn History.last_through(self, shelf: Int, to: Int) -> Reading? {
  for row in @batches.all().under(shelf).through((shelf, to / period)).reversed() {
    batch = row.value()
    if batch.readings.last_where(it => it.at <= to) is some(found) { return found }
  }

  none
}

pub fn History.forget_from(edit self, shelf: Int, from: Int) {
  for key in @batches.all().under(shelf).from((shelf, from / period)).keys() {
    _ = @batches.update(key, batch => batch.readings.retain(it => it.at < from))
  }

  for key in @steps.all().under(shelf).from((shelf, from)).keys() { @steps.remove(key) }
  for key in @stints.all().under(shelf).from((shelf, from)).keys() { @stints.remove(key) }
}

// Forgets a shelf's last readings, as far back as they're all from `low` through `high`, each by
// its own probe's latest offset.
pub fn History.forget_last_within(edit self, shelf: Int, low: Degrees, high: Degrees) {
  kept = @last_outside(shelf, low, high)
  @forget_from(shelf, kept.map(it => it.at + 1) else 0)
}

fn History.last_outside(self, shelf: Int, low: Degrees, high: Degrees) -> Reading? {
  for row in @batches.all().under(shelf).reversed() {
    batch = row.value()
    found = batch.readings.last_where(it => not (low <= @as_of(shelf, it, longest_firing) <= high))
    return found else continue
  }

  none
}

pub fn History.clear(edit self) {
  @batches.clear()
  @steps.clear()
  @stints.clear()
}
