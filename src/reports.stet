// Words the answers to the kiln master's questions. Each is a list of lines.
import ./comparison { Exclusion, is_compared, Standing }
import ./favorite { Match }
import ./firing { Firing }
import ./heatwork { longest_interval, Mark, period }
import ./probe { Failure }
import ./protocol { Query }
import ./readiness { Due, Progress, Readiness, ShutOff }
import ./refusal { Refusal }
import ./shelf { Shelf }
import ./spoilage { is_spoiled }
import ./stages
import ./state { State }
import ./units { Name }
import ./wording { amount, columns, hours, share, signed, timestamp }

pub fn answer(state: State, query: Query, now: Moment) -> List<Text> {
  match query {
    :help => protocol.usage()
    :curve(name) => state.curve(name).points.map(point => "{point.temperature}={point.rate}")
    :firings => list_firings(state)
    :status(name) => status(state, state.named_or_latest(name), now)
    :lag(name) => lag(state, state.named_or_latest(name))
    :compare(name) => compare(state, state.named_or_latest(name))
    :ready => ready(state, now)
    :offsets => list_offsets(state)
    :stages(name, shelf) => list_stages(state, state.named_or_latest(name), shelf)
  }
}

fn list_firings(state: State) -> List<Text> {
  rows: List<List<Text>> = state.firings.all()
    .to_list()
    .sorted_by(((_, firing)) => firing.started)
    .map(((name, firing)) => [
      name,
      timestamp(firing.started),
      hours(firing.length()),
      condition(state, name),
    ])
  columns("firing started length state", rows)
}

fn list_offsets(state: State) -> List<Text> {
  rows: List<List<Text>> =
    state.offsets.all().to_list().map(((probe, offset)) => [probe, signed(offset)])
  columns("probe offset", rows)
}

fn condition(state: State, name: Name) -> Text {
  if state.burning == name {
    "burning"
  } else if state.favorite == name {
    "favorite"
  } else {
    "finished"
  }
}

fn status(state: State, name: Name, now: Moment) -> List<Text> {
  claim if succeeds {
    every failure in state.firing(name).failures() { result.has(describe_failure(failure)) }
  }

  claim if succeeds and state.burning != name { names_last_gaps(result, state.firing(name)) }
  claim if succeeds and state.marks_by_shelf(name) returns marks {
    names_spoiled(result, state.firing(name), marks)
  }

  firing = state.firing(name)
  rows: List<List<Text>> = firing.shelves.map(shelf => [
    shelf.name,
    shelf.probe.name,
    hours(shelf.tally.counted_to()),
    shelf.tally.latest.map(it => "{it.temperature}") else "-",
    amount(shelf.tally.heatwork),
    hours(shelf.tally.gap_seconds),
    shelf.tally.peak.map(it => "{it}") else "-",
  ])
  ["{name}, {condition(state, name)}, started {timestamp(firing.started)}"]
    + columns("shelf probe at celsius heatwork gaps peak", rows)
    + warnings(state, name, now)
}

fn warnings(state: State, name: Name, now: Moment) -> List<Text> {
  claim if succeeds {
    every failure in state.firing(name).failures() { result.has(describe_failure(failure)) }
  }

  claim if succeeds and state.burning != name { names_last_gaps(result, state.firing(name)) }
  claim if succeeds and state.marks_by_shelf(name) returns marks {
    names_spoiled(result, state.firing(name), marks)
  }

  firing = state.firing(name)
  firing.failures().map(it => describe_failure(it))
    + spoiled_warnings(state, name)
    + firing.shelves.filter_map(shelf => curve_warning(firing, shelf))
    + if state.burning == name {
      firing.shelves.filter_map(shelf => quiet_warning(firing, shelf, now))
    } else {
      last_gaps(firing)
    }
}

fn spoiled_warnings(state: State, name: Name) -> List<Text> {
  claim if succeeds and state.marks_by_shelf(name) returns marks {
    names_spoiled(result, state.firing(name), marks)
  }

  firing = state.firing(name)

  // Nothing else in a status needs the marks, and a long firing has many.
  if firing.shelves.all(it => it.stuck_stretches.is_empty()) { return [] }
  marks = state.marks_by_shelf(name)
  var lines = List<Text>()
  for index, shelf in firing.shelves {
    if is_spoiled(firing, marks, index) { lines.push(describe_spoiled(shelf)) }
  }

  lines
}

spec fn names_spoiled(lines: [Text], firing: Firing, marks: [List<Mark>]) -> Bool {
  marks.size == firing.shelves.size and every index, shelf in firing.shelves {
    not is_spoiled(firing, marks, index) or lines.has(describe_spoiled(shelf))
  }
}

fn describe_spoiled(shelf: Shelf) -> Text {
  "{shelf.name} has a stuck probe's readings in its heatwork"
}

fn curve_warning(firing: Firing, shelf: Shelf) -> Text? {
  if (try shelf.tally.peak) <= firing.curve.top() { return none }
  "{shelf.name} went above the curve's last point, so its heatwork may be too low"
}

// A gap only gets its range when it ends, so one that's still open has to be pointed out.
fn quiet_warning(firing: Firing, shelf: Shelf, now: Moment) -> Text? {
  if shelf.has_failed() { return none }
  heard_at = shelf.heard_at() else 0
  quiet_for = (now - firing.started).seconds() - heard_at
  if quiet_for > longest_interval {
    "{shelf.name} has had no reading for {hours(quiet_for)}"
  } else {
    none
  }
}

// A gap that never ended went on until the finish, or until another shelf's last reading if that's
// later. Once a shelf has cooled, its probe may be switched off before the finish.
fn last_gaps(firing: Firing) -> List<Text> {
  claim names_last_gaps(result, firing)

  finished_at = firing.finished.map(it => (it - firing.started).seconds()) else 0
  firing.shelves.filter_map(shelf => {
    until = if has_cooled(firing, shelf) {
      firing.length()
    } else {
      max(firing.length(), finished_at)
    }

    missed = until - shelf.tally.counted_to()
    if shelf.has_failed() or missed <= longest_interval { return none }
    describe_last_gap(shelf, missed)
  })
}

// If a gap leaves it unsure whether the shelf had any heatwork, it may still have been climbing.
fn has_cooled(firing: Firing, shelf: Shelf) -> Bool {
  shelf.tally.heatwork.low > 0
    and shelf.tally.latest is some(last)
    and firing.curve.rate_at(last.temperature) == 0
}

// The lines point out each working shelf that another outlasted by over 2 minutes, or that the
// finish did, unless it certainly had some heatwork and was gaining no more.
spec fn names_last_gaps(lines: [Text], firing: Firing) -> Bool {
  every shelf in firing.shelves {
    is_done = shelf.tally.heatwork.low > 0
      and shelf.tally.latest is some(last)
      and firing.curve.exact_rate(last.temperature.units) == 0
    by_clock = if not is_done and firing.finished is some(finished) {
      (finished - firing.started).seconds()
    } else {
      0
    }

    missed = max(firing.length(), by_clock) - shelf.tally.counted_to()
    shelf.has_failed() or missed <= 120 or lines.has(describe_last_gap(shelf, missed))
  }
}

fn describe_last_gap(shelf: Shelf, seconds: Int) -> Text {
  "{shelf.name} had no reading for the last {hours(seconds)}, so its heatwork may be too low"
}

fn describe_failure(failure: Failure) -> Text {
  claim result.starts_with("probe {failure.probe} failed at ")

  what = match failure.fault {
    :stuck(temperature) => "stuck at {temperature}"
    :jumped(from, to) => "jumped from {from} to {to}"
    :impossible(degrees) => "read {degrees}, which is out of range"
  }

  "probe {failure.probe} failed at {hours(failure.at)}: {what}"
}

fn lag(state: State, name: Name) -> List<Text> {
  claim if succeeds {
    every failure in state.firing(name).failures() { result.has(describe_failure(failure)) }
  }

  firing = state.firing(name)
  found = comparison.between_shelves(firing, state.marks_by_shelf(name))
  var rows = List<List<Text>>()
  for index, shelf in firing.shelves {
    rows.push([Text(shelf.name)] + standing_cells(found.standings[index]))
  }

  ["{name} at {hours(found.periods * period)}"]
    + columns("shelf heatwork of-best-other standing", rows)
    + firing.failures().map(it => describe_failure(it))
}

fn standing_cells(standing: Standing) -> List<Text> {
  claim result.size == 3
  claim (result[2] == "lags")
    == (standing is :compared(own, rival) and comparison.pace(own, rival) is :lags)
  claim (result[2] == "keeps pace")
    == (standing is :compared(own, rival) and comparison.pace(own, rival) is :keeps_pace)
  claim if standing is :compared(own, rival) {
    result[0] == amount(own) and result[1] == share(own, rival)
  }

  match standing {
    :excluded(reason) => ["-", "-", "left out: {describe_exclusion(reason)}"]
    :too_early => ["-", "-", "too early to say"]
    :alone(own) => [amount(own), "-", "no other shelf to compare with"]
    :compared(own, rival) => [
      amount(own),
      share(own, rival),
      match comparison.pace(own, rival) {
        :lags => "lags"
        :keeps_pace => "keeps pace"
        :unsure => "unsure, because of a gap"
      },
    ]
  }
}

table describe_exclusion(reason: Exclusion) -> Str {
  :failed  => "its probe failed"
  :spoiled => "a stuck probe's readings were counted"
  :silent  => "its readings stopped"
}

fn list_stages(state: State, name: Name, only_shelf: Name?) -> List<Text> {
  shelf = only_shelf else {
    shelves = state.marks_by_shelf(name)
    return stage_table(stages.of_kiln(shelves), shelves)
  }

  if state.firing(name).shelf(shelf) is none { fail Refusal.no_such_shelf }
  marks = state.marks_of(name, shelf)
  stage_table(stages.of_shelf(marks), [marks])
}

fn stage_table(found: [stages.Stage], shelves: [List<Mark>]) -> List<Text> {
  rows: List<List<Text>> = found.map(stage => [
    stage.trend.name,
    hours(stage.first * period),
    hours(stage.end * period),
    mean_temperature(shelves, stage.first),
    mean_temperature(shelves, stage.end - 1),
  ])
  columns("stage start end from to", rows)
}

fn mean_temperature(shelves: [List<Mark>], at: Int) -> Text {
  seen = shelves.filter_map(marks => marks.get(at)?.mean)
  if seen.is_empty() { "-" } else { "{seen.sum().div(seen.size, :half_even).to_int(:half_even)}" }
}

fn compare(state: State, name: Name) -> List<Text> {
  claim if succeeds {
    every failure in state.firing(name).failures() { result.has(describe_failure(failure)) }
  }

  claim if succeeds and state.burning != name { names_last_gaps(result, state.firing(name)) }

  favorite_name = state.favorite else fail Refusal.no_favorite
  firing = state.firing(name)
  earlier = state.firing(favorite_name)
  if firing.curve != earlier.curve { fail Refusal.other_curve }

  marks = state.marks_by_shelf(name)
  earlier_marks = state.marks_by_shelf(favorite_name)
  rows = List.filled_by(firing.shelves.size, index => {
    [Text(firing.shelves[index].name)]
      + match_cells(favorite.match_shelf(firing, earlier, index, marks, earlier_marks))
  })

  ["{name} against {favorite_name}"]
    + columns("shelf at heatwork favorite of-its-total verdict", rows)
    + compare_stages(marks, earlier_marks)
    + firing.failures().map(it => describe_failure(it))
    + (if state.burning == name { [] } else { last_gaps(firing) })
    + earlier.failures().map(it => "in the favorite, {describe_failure(it)}")
    + last_gaps(earlier).map(it => "in the favorite, {it}")
}

fn match_cells(found: Match) -> List<Text> {
  claim if found is :matched(it) {
    result.size == 5 and result[4] == favorite.verdict(it.own, it.favorite).name
  }

  why_not = match found {
    :matched(it) => return [
      hours(it.periods * period),
      amount(it.own),
      amount(it.favorite),
      share(it.own_total, it.favorite_total),
      favorite.verdict(it.own, it.favorite).name,
    ]
    :excluded(reason) => "left out: {describe_exclusion(reason)}"
    :excluded_in_favorite(reason) => "left out: in the favorite, {describe_exclusion(reason)}"
    :not_in_favorite => "left out: the favorite has no such shelf"
    :too_early => "too early to say"
  }

  ["-", "-", "-", "-", why_not]
}

fn compare_stages(own: [List<Mark>], earlier: [List<Mark>]) -> List<Text> {
  own_stages = stages.of_kiln(own)
  earlier_stages = stages.of_kiln(earlier)
  rows: List<List<Text>> = stages.Trend.all.map(trend => [
    trend.name,
    hours(stages.periods_in(own_stages, trend) * period),
    hours(stages.periods_in(earlier_stages, trend) * period),
  ])
  columns("stage time favorite", rows)
}

fn ready(state: State, now: Moment) -> List<Text> {
  claim if succeeds and state.burning is some(name) and measure_shelves(state, name) returns found {
    every line in advice(state.firing(name).shelves, found) { result.has(line) }
  }

  name = state.burning else fail Refusal.not_burning
  firing = state.firing(name)
  found = measure_shelves(state, name)
  rows = List.filled_by(found.size, index => {
    [Text(firing.shelves[index].name)] + readiness_cells(firing.shelves[index], found[index])
  })

  [Text(name)]
    + columns("shelf at heatwork target of-target due state", rows)
    + advice(firing.shelves, found)
    + warnings(state, name, now)
}

fn measure_shelves(state: State, name: Name) -> List<Readiness> {
  claim if succeeds { result.size == state.firing(name).shelves.size }

  // No shelf that has a target is passed over unless it's left out, and none is shut off short.
  claim if succeeds and state.marks_by_shelf(name) returns marks {
    every index, shelf in state.firing(name).shelves {
      (result[index] is :counts(_))
        == (is_compared(state.firing(name), marks, index) and state.target(shelf.name) is not none)
    }
  }

  claim if succeeds and readiness.shut_off(result) is :now {
    every index, shelf in state.firing(name).shelves {
      if result[index] is :counts(_) {
        state.target(shelf.name) is some(target) and shelf.tally.heatwork.low >= target.high
      }
    }
  }

  firing = state.firing(name)
  marks = state.marks_by_shelf(name)
  List.filled_by(firing.shelves.size, index => {
    readiness.of_shelf(firing, marks, index, state.target(firing.shelves[index].name))
  })
}

fn readiness_cells(shelf: Shelf, found: Readiness) -> List<Text> {
  so_far = [hours(shelf.tally.counted_to()), amount(shelf.tally.heatwork)]
  match found {
    :excluded(reason) => ["-", "-", "-", "-", "-", "left out: {describe_exclusion(reason)}"]
    :no_target => so_far + ["-", "-", "-", "no target"]
    :counts(course) => so_far + [
      amount(course.target),
      share(course.heatwork, course.target),
      course.due().map(it => describe_due(it)) else "-",
      describe_progress(course.progress()),
    ]
  }
}

table describe_progress(progress: Progress) -> Str {
  :over    => "over"
  :reached => "reached"
  :short   => "short"
  :unsure  => "unsure, because of a gap"
}

fn describe_due(due: Due) -> Text {
  latest = hours(60 * due.latest)
  if due.soonest == due.latest { latest } else { "{hours(60 * due.soonest)}..{latest}" }
}

// `found` has one for each shelf.
fn advice(shelves: [Shelf], found: [Readiness]) -> List<Text> {
  require found.size == shelves.size
  claim result.size >= 1
  claim result[0].starts_with("shut off now") == (readiness.shut_off(found) is :now)
  claim result[0].ends_with(not_counting(shelves, found))

  shut_off = readiness.shut_off(found)
  var lines: List<Text> = [describe_shut_off(shut_off) + not_counting(shelves, found)]
  :if_held(due) = shut_off else return lines
  for index, shelf in shelves {
    if found[index] is :counts(course) and course.is_over_by(due.soonest) {
      lines.push("{shelf.name} would be over by then")
    }
  }

  lines
}

fn describe_shut_off(shut_off: ShutOff) -> Text {
  match shut_off {
    :unknown => "no shut-off time yet"
    :now => "shut off now"
    :if_held(due) => "if held, shut off at {describe_due(due)}"
  }
}

fn not_counting(shelves: [Shelf], found: [Readiness]) -> Text {
  require found.size == shelves.size
  claim every index, shelf in shelves {
    found[index] is :counts(_)
      or result.contains(" {shelf.name} ")
      or result.ends_with(" {shelf.name}")
  }

  var names = ""
  for index, shelf in shelves {
    invariant every done in 0..index {
      found[done] is :counts(_)
        or names.contains(" {shelves[done].name} ")
        or names.ends_with(" {shelves[done].name}")
    }

    if found[index] is not :counts(_) { names.add(" {shelf.name}") }
  }

  if names.is_empty() { "" } else { ", not counting{names}" }
}
