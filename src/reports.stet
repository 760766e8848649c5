// Words the answers to the kiln master's questions. Each is a list of lines. The verdicts, the
// shut-off time and the warnings are decided in the modules that this one calls.
import ./comparison { Exclusion, Standing }
import ./favorite { Match }
import ./firing { Firing }
import ./heatwork { Mark, period }
import ./probe { Failure }
import ./protocol { Query }
import ./readiness { Due, Progress, Readiness, ShutOff }
import ./refusal { Refusal }
import ./shelf { Shelf }
import ./spoilage { is_spoiled }
import ./stages
import ./state { State }
import ./units { Degrees, Name }
import ./warnings { Warning }
import ./wording { amount, columns, hours, share, signed, timestamp }

pub fn answer(state: State, query: Query, now: Moment) -> List<Text> {
  match query {
    :help => protocol.usage()
    :curve(name) => state.curve(name).points.map(point => "{point.temperature}={point.rate}")
    :firings => list_firings(state)
    :status(name) => status(state, state.named_or_latest(name), now)
    :lag(name) => lag(state, state.named_or_latest(name))
    :compare(name) => compare(state, state.named_or_latest(name))
    :ready => ready(state, now)
    :offsets => list_offsets(state)
    :stages(name, shelf) => list_stages(state, state.named_or_latest(name), shelf)
  }
}

// ## Lists and the status

fn list_firings(state: State) -> List<Text> {
  rows: List<List<Text>> = state.firings.all()
    .to_list()
    .sorted_by(((_, firing)) => firing.started)
    .map(((name, firing)) => [
      name,
      timestamp(firing.started),
      hours(firing.length()),
      condition(state, name),
    ])
  columns("firing started length state", rows)
}

fn list_offsets(state: State) -> List<Text> {
  rows: List<List<Text>> =
    state.offsets.all().to_list().map(((probe, offset)) => [probe, signed(offset)])
  columns("probe offset", rows)
}

fn condition(state: State, name: Name) -> Text {
  if state.burning == name {
    "burning"
  } else if state.favorite == name {
    "favorite"
  } else {
    "finished"
  }
}

fn status(state: State, name: Name, now: Moment) -> List<Text> {
  claim if succeeds {
    every failure in state.firing(name).failures() { result.has(describe_failure(failure)) }
  }

  claim if succeeds and state.burning != name { names_last_gaps(result, state.firing(name)) }
  claim if succeeds and state.marks_by_shelf(name) returns marks {
    names_spoiled(result, state.firing(name), marks)
  }

  firing = state.firing(name)
  rows: List<List<Text>> = firing.shelves.map(shelf => [
    shelf.name,
    shelf.probe.name,
    hours(shelf.tally.counted_to()),
    shelf.tally.latest.map(it => "{it.temperature}") else "-",
    amount(shelf.tally.heatwork),
    hours(shelf.tally.gap_seconds),
    shelf.tally.peak.map(it => "{it}") else "-",
  ])
  ["{name}, {condition(state, name)}, started {timestamp(firing.started)}"]
    + columns("shelf probe at celsius heatwork gaps peak", rows)
    + describe_all(warnings.for_status(state, name, now))
}

// ## Lag

fn lag(state: State, name: Name) -> List<Text> {
  claim if succeeds {
    every failure in state.firing(name).failures() { result.has(describe_failure(failure)) }
  }

  firing = state.firing(name)
  found = comparison.between_shelves(firing, state.marks_by_shelf(name))
  var rows = List<List<Text>>()
  for index, shelf in firing.shelves {
    rows.push([Text(shelf.name)] + standing_cells(found.standings[index]))
  }

  ["{name} at {hours(found.periods * period)}"]
    + columns("shelf heatwork of-best-other standing", rows)
    + describe_all(warnings.failures(firing))
}

fn standing_cells(standing: Standing) -> List<Text> {
  claim result.size == 3
  claim (result[2] == "lags")
    == (standing is :compared(own, rival) and comparison.pace(own, rival) is :lags)
  claim (result[2] == "keeps pace")
    == (standing is :compared(own, rival) and comparison.pace(own, rival) is :keeps_pace)
  claim if standing is :compared(own, rival) {
    result[0] == amount(own) and result[1] == share(own, rival)
  }

  match standing {
    :excluded(reason) => ["-", "-", "left out: {describe_exclusion(reason)}"]
    :too_early => ["-", "-", "too early to say"]
    :alone(own) => [amount(own), "-", "no other shelf to compare with"]
    :compared(own, rival) => [
      amount(own),
      share(own, rival),
      match comparison.pace(own, rival) {
        :lags => "lags"
        :keeps_pace => "keeps pace"
        :unsure => "unsure, because of a gap"
      },
    ]
  }
}

table describe_exclusion(reason: Exclusion) -> Str {
  :failed  => "its probe failed"
  :spoiled => "a stuck probe's readings were counted"
  :silent  => "its readings stopped"
}

// ## Stages

fn list_stages(state: State, name: Name, only_shelf: Name?) -> List<Text> {
  shelf = only_shelf else {
    shelves = state.marks_by_shelf(name)
    return stage_table(stages.of_kiln(shelves), shelves)
  }

  if state.firing(name).shelf(shelf) is none { fail Refusal.no_such_shelf }
  marks = state.marks_of(name, shelf)
  stage_table(stages.of_shelf(marks), [marks])
}

fn stage_table(found: [stages.Stage], shelves: [List<Mark>]) -> List<Text> {
  rows: List<List<Text>> = found.map(stage => [
    stage.trend.name,
    hours(stage.first * period),
    hours(stage.end * period),
    whole_degrees(stages.mean_at(shelves, stage.first)),
    whole_degrees(stages.mean_at(shelves, stage.end - 1)),
  ])
  columns("stage start end from to", rows)
}

fn whole_degrees(mean: Degrees?) -> Text { mean.map(it => "{it.to_int(:half_even)}") else "-" }

// ## The favorite

fn compare(state: State, name: Name) -> List<Text> {
  claim if succeeds {
    every failure in state.firing(name).failures() { result.has(describe_failure(failure)) }
  }

  claim if succeeds and state.burning != name { names_last_gaps(result, state.firing(name)) }

  favorite_name = state.favorite else fail Refusal.no_favorite
  firing = state.firing(name)
  earlier = state.firing(favorite_name)
  if firing.curve != earlier.curve { fail Refusal.other_curve }

  marks = state.marks_by_shelf(name)
  earlier_marks = state.marks_by_shelf(favorite_name)
  rows = List.filled_by(firing.shelves.size, index => {
    [Text(firing.shelves[index].name)]
      + match_cells(favorite.match_shelf(firing, earlier, index, marks, earlier_marks))
  })

  ["{name} against {favorite_name}"]
    + columns("shelf at heatwork favorite of-its-total verdict", rows)
    + compare_stages(marks, earlier_marks)
    + describe_all(warnings.for_compare(state, name))
    + describe_all(warnings.for_compare(state, favorite_name)).map(it => "in the favorite, {it}")
}

fn match_cells(found: Match) -> List<Text> {
  claim if found is :matched(it) {
    result.size == 5 and result[4] == favorite.verdict(it.own, it.favorite).name
  }

  why_not = match found {
    :matched(it) => return [
      hours(it.periods * period),
      amount(it.own),
      amount(it.favorite),
      share(it.own_total, it.favorite_total),
      favorite.verdict(it.own, it.favorite).name,
    ]
    :excluded(reason) => "left out: {describe_exclusion(reason)}"
    :excluded_in_favorite(reason) => "left out: in the favorite, {describe_exclusion(reason)}"
    :not_in_favorite => "left out: the favorite has no such shelf"
    :too_early => "too early to say"
  }

  ["-", "-", "-", "-", why_not]
}

fn compare_stages(own: [List<Mark>], earlier: [List<Mark>]) -> List<Text> {
  own_stages = stages.of_kiln(own)
  earlier_stages = stages.of_kiln(earlier)
  rows: List<List<Text>> = stages.Trend.all.map(trend => [
    trend.name,
    hours(stages.periods_in(own_stages, trend) * period),
    hours(stages.periods_in(earlier_stages, trend) * period),
  ])
  columns("stage time favorite", rows)
}

// ## When to shut off

fn ready(state: State, now: Moment) -> List<Text> {
  claim if succeeds
      and state.burning is some(name)
      and readiness.of_kiln(state, name) returns found {
    every line in advice(state.firing(name).shelves, found) { result.has(line) }
  }

  name = state.burning else fail Refusal.not_burning
  firing = state.firing(name)
  found = readiness.of_kiln(state, name)
  rows = List.filled_by(found.size, index => {
    [Text(firing.shelves[index].name)] + readiness_cells(firing.shelves[index], found[index])
  })

  [Text(name)]
    + columns("shelf at heatwork target of-target due state", rows)
    + advice(firing.shelves, found)
    + describe_all(warnings.for_status(state, name, now))
}

fn readiness_cells(shelf: Shelf, found: Readiness) -> List<Text> {
  so_far = [hours(shelf.tally.counted_to()), amount(shelf.tally.heatwork)]
  match found {
    :excluded(reason) => ["-", "-", "-", "-", "-", "left out: {describe_exclusion(reason)}"]
    :no_target => so_far + ["-", "-", "-", "no target"]
    :counts(course) => so_far + [
      amount(course.target),
      share(course.heatwork, course.target),
      course.due().map(it => describe_due(it)) else "-",
      describe_progress(course.progress()),
    ]
  }
}

table describe_progress(progress: Progress) -> Str {
  :over    => "over"
  :reached => "reached"
  :short   => "short"
  :unsure  => "unsure, because of a gap"
}

fn describe_due(due: Due) -> Text {
  latest = hours(60 * due.latest)
  if due.soonest == due.latest { latest } else { "{hours(60 * due.soonest)}..{latest}" }
}

// `found` has one for each shelf.
fn advice(shelves: [Shelf], found: [Readiness]) -> List<Text> {
  require found.size == shelves.size
  claim result.size >= 1
  claim result[0].starts_with("shut off now") == (readiness.shut_off(found) is :now)
  claim result[0].ends_with(not_counting(shelves, found))

  shut_off = readiness.shut_off(found)
  var lines: List<Text> = [describe_shut_off(shut_off) + not_counting(shelves, found)]
  for index, shelf in shelves {
    if found[index].would_be_over(shut_off) { lines.push("{shelf.name} would be over by then") }
  }

  lines
}

fn describe_shut_off(shut_off: ShutOff) -> Text {
  match shut_off {
    :unknown => "no shut-off time yet"
    :now => "shut off now"
    :if_held(due) => "if held, shut off at {describe_due(due)}"
  }
}

fn not_counting(shelves: [Shelf], found: [Readiness]) -> Text {
  require found.size == shelves.size
  claim every index, shelf in shelves {
    found[index] is :counts(_)
      or result.contains(" {shelf.name} ")
      or result.ends_with(" {shelf.name}")
  }

  var names = ""
  for index, shelf in shelves {
    invariant every done in 0..index {
      found[done] is :counts(_)
        or names.contains(" {shelves[done].name} ")
        or names.ends_with(" {shelves[done].name}")
    }

    if found[index] is not :counts(_) { names.add(" {shelf.name}") }
  }

  if names.is_empty() { "" } else { ", not counting{names}" }
}

// ## Warnings

fn describe_all(found: [Warning]) -> List<Text> {
  found.map(warning => match warning {
    :failed(failure) => describe_failure(failure)
    :spoiled(shelf) => describe_spoiled(shelf)
    :above_curve(shelf) =>
      "{shelf} went above the curve's last point, so its heatwork may be too low"
    :quiet(shelf, seconds) => "{shelf} has had no reading for {hours(seconds)}"
    :last_gap(shelf, seconds) => describe_last_gap(shelf, seconds)
  })
}

fn describe_failure(failure: Failure) -> Text {
  claim result.starts_with("probe {failure.probe} failed at ")

  what = match failure.fault {
    :stuck(temperature) => "stuck at {temperature}"
    :jumped(from, to) => "jumped from {from} to {to}"
    :impossible(degrees) => "read {degrees}, which is out of range"
  }

  "probe {failure.probe} failed at {hours(failure.at)}: {what}"
}

fn describe_spoiled(shelf: Name) -> Text { "{shelf} has a stuck probe's readings in its heatwork" }

fn describe_last_gap(shelf: Name, seconds: Int) -> Text {
  "{shelf} had no reading for the last {hours(seconds)}, so its heatwork may be too low"
}

// ## For the prover

spec fn names_spoiled(lines: [Text], firing: Firing, marks: [List<Mark>]) -> Bool {
  marks.size == firing.shelves.size and every index, shelf in firing.shelves {
    not is_spoiled(firing, marks, index) or lines.has(describe_spoiled(shelf.name))
  }
}

spec fn names_last_gaps(lines: [Text], firing: Firing) -> Bool {
  every shelf in firing.shelves {
    if warnings.last_gap_of(firing, shelf) is some(missed) {
      lines.has(describe_last_gap(shelf.name, missed))
    }
  }
}
