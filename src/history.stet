// Where each shelf of the burning firing has been, so that shelves can be compared at the same
// moment however late their readings arrive. A shelf is known by its position in the firing.
//
// This file has the trusted readings, apart from any that were later found stuck. Its two parts
// keep track of the probes' offsets, and index the readings.
part history/offsets, history/bands

import server/store
import ./band { Band }
import ./heatwork { period }
import ./units {
  Celsius, coldest, Degrees, Elapsed, Heard, hottest, longest_firing, Name, Offset, Reading,
  widest_flicker,
}

data Batch { readings: List<Reading> = [] }  // those of one period, oldest first

// Each table is by shelf. Then a batch is by its period, and any other row by the time of the first
// reading that it's about.
pub type History {
  batches: store.Table<(Int, Int), Batch> = store.Table(),
  offset_changes: store.Table<(Int, Int), Degrees> = store.Table(),  // what each one added
  stints: store.Table<(Int, Int), Stint> = store.Table(),
  bands: store.Table<(Int, Int), Band> = store.Table(),
}

pub History is store.Tables { offset_changes as "steps" }

pub fn History.new() -> History { History {} }

// ## Keeping it

// What came of one reading.
pub type Outcome =
  | trusted([Reading])  // These can now be counted. There are none if it's waiting, or was a jump.
  | left_behind(since: Elapsed)
  | stuck_repeating(Celsius)

// `last_offset` is that of the probe's previous reading on this shelf, if it has had one.
pub data Entry { probe: read Name, heard: Heard, last_offset: Offset?, outcome: Outcome }

pub fn History.record(edit self, shelf: Int, entry: Entry) {
  // The offset goes in first, since a stuck probe's earlier readings are recognized by its latest.
  offset = entry.heard.offset()
  match entry.last_offset {
    some(last) => @add_offset_change(shelf, entry.heard.at, offset - last)
    none => @add_stint(shelf, entry.heard.at, entry.probe, offset)
  }

  // Stuck readings mustn't be evidence against another probe, once a spare has taken over.
  match entry.outcome {
    :trusted(readings) => @add(shelf, readings)
    :left_behind(since) => @note_left_behind(shelf, since)
    :stuck_repeating(degrees) =>
      @forget_last_within(shelf, Band.only(degrees).widened_by(widest_flicker))
  }
}

// The shelf's probe has been stuck since this time.
pub fn History.note_left_behind(edit self, shelf: Int, since: Elapsed) {
  @forget_from(shelf, since)
}

// The shelf's probe has been taken off. Returns the shelf's last sound reading. Any that the probe
// sent after it will never be trusted now, so their changes of offset are forgotten.
pub fn History.note_replaced(edit self, shelf: Int) -> Reading? {
  last_sound = @latest(shelf)
  @forget_after(shelf, last_sound)
  last_sound
}

fn History.add(edit self, shelf: Int, readings: [Reading]) {
  for reading in readings {
    key = (shelf, reading.at / period)
    var batch = @batches.get(key) else Batch {}
    batch.readings.push(reading)
    @batches.put(key, batch)
    @add_to_band(shelf, reading)
  }
}

fn History.forget_from(edit self, shelf: Int, from: Int) {
  for key in @batches.all().under(shelf).from((shelf, from / period)).keys() {
    _ = @batches.update(key, batch => batch.readings.retain(it => it.at < from))
  }

  for key in @offset_changes.all().under(shelf).from((shelf, from)).keys() {
    @offset_changes.remove(key)
  }

  for key in @stints.all().under(shelf).from((shelf, from)).keys() { @stints.remove(key) }
  for key in @bands.all().under(shelf).from((shelf, from)).keys() { @bands.remove(key) }
}

// Forgets a shelf's last readings, as far back as they're all in the band, each by its own probe's
// latest offset.
fn History.forget_last_within(edit self, shelf: Int, band: Band) {
  @forget_after(shelf, @last_outside(shelf, band))
}

fn History.forget_after(edit self, shelf: Int, kept: Reading?) {
  @forget_from(shelf, kept.map(it => it.at + 1) else 0)
}

pub fn History.clear(edit self) {
  @batches.clear()
  @offset_changes.clear()
  @stints.clear()
  @bands.clear()
}

// ## Asking it

// A shelf's temperatures at the start and the end of some time.
pub data Movement { then: Degrees, now: Degrees }

// It goes by the shelf's `ends`. The first is corrected as its probe's latest was, so that a change
// of offset isn't a move.
pub fn History.movement(self, shelf: Int, from: Int, to: Int) -> Movement? {
  (first, last) = try @ends(shelf, from, to)
  Movement { then: @as_of(shelf, first, last.at), now: last.temperature }
}

// A shelf's first and last readings from one time through another, or none if it has none.
pub fn History.ends(self, shelf: Int, from: Int, to: Int) -> (Reading, Reading)? {
  first = try @first_from(shelf, from)
  if first.at > to { return none }
  (first, try @last_through(shelf, to))
}

fn History.latest(self, shelf: Int) -> Reading? { @last_through(shelf, longest_firing) }

// This is for a shelf that's hot. There a repeat waits, so the shelf only gets a second trusted
// reading once its probe has moved.
pub fn History.has_moved(self, shelf: Int) -> Bool {
  @ends(shelf, 0, longest_firing) is some((first, last)) and first.at < last.at
}

fn History.first_from(self, shelf: Int, from: Int) -> Reading? {
  for row in @batches.all().under(shelf).from((shelf, from / period)) {
    batch = row.value()
    if batch.readings.first_where(it => it.at >= from) is some(found) { return found }
  }

  none
}

fn History.last_through(self, shelf: Int, to: Int) -> Reading? {
  for row in @batches.all().under(shelf).through((shelf, to / period)).reversed() {
    batch = row.value()
    if batch.readings.last_where(it => it.at <= to) is some(found) { return found }
  }

  none
}

fn History.last_outside(self, shelf: Int, band: Band) -> Reading? {
  for row in @batches.all().under(shelf).reversed() {
    batch = row.value()
    found = batch.readings.last_where(it => not band.has(@as_of(shelf, it, longest_firing)))
    return found else continue
  }

  none
}
