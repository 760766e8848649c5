// An index for the search through late readings. Each shelf's readings are summed up in bands, so
// it only takes a few rows to tell where a fairly steady shelf has been for days. A band may be
// wider than its readings, as when some of them are forgotten, but it always covers them.
part of history

const widest_band: Degrees = 20

fn History.add_to_band(edit self, shelf: Int, reading: Reading) {
  alone = Band.only(reading.temperature)
  if @bands.all().under(shelf).reversed().limit(1).to_list() is [(key, band)] {
    wider = band.joined(alone)
    if wider == band { return }
    if wider.high - wider.low <= widest_band { return @bands.put(key, wider) }
  }

  @bands.put((shelf, reading.at), alone)
}

// A band for each temperature of some movements. They all begin with the reading at `first_at`.
pub data Envelope { first_at: Int, then: Band, now: Band }

// This covers `movement(shelf, since, at)` for every `at` from `from` through `to`, though perhaps
// loosely. It's none if there's no such movement.
pub fn History.envelope(self, shelf: Int, since: Int, from: Int, to: Int) -> Envelope? {
  first = try @first_from(shelf, since)
  if first.at > to { return none }
  var shifted = Degrees(first.temperature), then = Band.only(shifted)
  for (made_at, change) in @offset_changes_after(shelf, first.at, to) {
    shifted += change
    is_in_every_one = @ends(shelf, made_at, from) is not none
    then = if is_in_every_one { Band.only(shifted) } else { then.joined(Band.only(shifted)) }
  }

  Envelope { first_at: first.at, then, now: @band_between(shelf, max(from, first.at), to) }
}

// This covers the shelf's last reading through `from`, and all of those after it through `to`.
fn History.band_between(self, shelf: Int, from: Int, to: Int) -> Band {
  var found: Band? = none
  for row in @bands.all().under(shelf).through((shelf, to)).reversed() {
    wider = row.value().joined(found else row.value())
    if row.key().1 <= from { return wider }
    found = wider
  }

  // Those readings were saved before the server kept bands.
  Band { low: coldest, high: hottest }
}
