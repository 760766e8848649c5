// Which probe each of a shelf's readings came from, and when its offset changed. That lets two
// readings be compared without taking a change of offset for a move.
part of history

// A probe's time on a shelf, and the offset that it began with.
data Stint { probe: Name, offset: Offset }

fn History.add_offset_change(edit self, shelf: Int, at: Int, change: Degrees) {
  if change != 0 { @offset_changes.put((shelf, at), change) }
}

// From this time on, the shelf's readings and changes of offset are this probe's.
fn History.add_stint(edit self, shelf: Int, at: Int, probe: Name, offset: Offset) {
  // One that's put back may have been corrected while it was away.
  so_far = @stints.all().under(shelf).to_list()
  if so_far.first_where(((_, it)) => it.probe == probe) is some(((_, since), first)) {
    @add_offset_change(shelf, at, offset - first.offset - @shift(shelf, since, at))
  }

  @stints.put((shelf, at), Stint { probe, offset })
}

fn History.probe_at(self, shelf: Int, at: Int) -> Name? {
  @stints.all().under(shelf).through((shelf, at)).reversed().limit(1).values().first()?.probe
}

// The later changes of offset of the probe that read at this time, each with its own time.
fn History.offset_changes_after(self, shelf: Int, at: Int, until: Int) -> List<(Int, Degrees)> {
  changes = @offset_changes.all().under(shelf).from((shelf, at + 1)).through((shelf, until))
  changes
    .map(row => (row.key().1, row.value()))
    .filter(((made_at, _)) => @probe_at(shelf, made_at) == @probe_at(shelf, at))
}

fn History.shift(self, shelf: Int, at: Int, until: Int) -> Degrees {
  @offset_changes_after(shelf, at, until).sum(((_, change)) => change)
}

// What a reading would have been after its own probe's later changes of offset, through this time.
fn History.as_of(self, shelf: Int, reading: Reading, until: Int) -> Degrees {
  reading.temperature + @shift(shelf, reading.at, until)
}
