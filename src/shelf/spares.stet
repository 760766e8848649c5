// What's carried over when `replace` puts a probe on a shelf. Any such probe is called a spare,
// even if it has been on this shelf or another.
//
// A spare begins with two things to check its readings against, which `replace_probe` chooses:
// - the shelf's last sound reading. That stands as the probe's `latest` until `Probe.has_read`, and
//   only until then can another probe vouch for it.
// - its own last minute here, from `last_minutes`, if it's being put back.
//
// It carries on the shelf's tally, which ends with an earlier probe's reading until the spare gives
// a trusted one. That's later than `has_read` if its first is a repeat that has to wait. Meanwhile:
// - `is_latest_inherited` keeps that reading from vouching for another spare.
// - `is_latest_stuck` keeps the shelf out of the comparisons, if the others had left that probe.
//
// And wherever it came from, `TakenOff` keeps what it had already sent from counting again.
part of shelf

// For each probe that was taken off one of a firing's shelves, the time of its last reading there.
pub type TakenOff = Map<Name, Elapsed>

pub fn has_already_sent(taken_off: TakenOff, probe: Name, at: Elapsed) -> Bool {
  taken_off.get(probe) is some(latest) and at <= latest
}

// The old probe's waiting repeats are dropped, since nothing can vouch for them now. `last_sound`
// is the shelf's last trusted reading that wasn't found to be stuck.
pub fn Shelf.replace_probe(edit self, edit taken_off: TakenOff, spare: Name, last_sound: Reading?) {
  @remember_probe(edit taken_off)

  // Where a probe was left behind, the shelf may have been anywhere since its last sound reading.
  baseline = if @is_latest_stuck { none } else { last_sound }
  own_last_minute = @last_minutes.swap_remove(spare) else []
  @probe = Probe(spare, baseline, own_last_minute)
  @is_latest_inherited = true
}

// Keeps what the probe that's coming off will need, if it's put back or goes on another shelf.
fn Shelf.remember_probe(edit self, edit taken_off: TakenOff) {
  if @probe.stillness.latest_at() is some(at) { taken_off[@probe.name] = at }
  counted_to = @tally.counted_to()
  @last_minutes[@probe.name] = @probe.last_minute()
  @last_minutes.retain((_, heard) => heard.any(it => counted_to - it.at < looks_back))
}

fn Shelf.note_stuck(edit self, stretch: StuckStretch) {
  @is_latest_stuck = true
  @stuck_stretches.push(stretch)
}

// The tally now ends with a trusted reading from the probe that's on the shelf.
fn Shelf.note_trusted(edit self) {
  @is_latest_stuck = false
  @is_latest_inherited = false
}

// Whether the tally ends with a stretch that the other shelves left.
pub fn Shelf.ends_stuck(self) -> Bool { @is_latest_stuck }

// The latest trusted reading of the probe that's on it now, if that's working.
pub fn Shelf.own_trusted(self) -> Reading? {
  // A firing that was saved without `is_latest_inherited` may have a spare that hasn't read.
  if @has_failed() or @is_latest_inherited or not @probe.has_read() { none } else { @tally.latest }
}
