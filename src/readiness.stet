// Measures the burning firing's shelves against their targets, to tell when to shut the kiln off.
import ./comparison { Exclusion, exclusion }
import ./curve { Rate }
import ./firing { Firing }
import ./heatwork { Heatwork, Mark }
import ./units { Elapsed }

// Heatwork is over if it's more than this percentage of its target.
const over_percent = 110

// No time is given for a shelf that might need more seconds than this.
const longest_wait = 24 * 60 * 60

// ## One shelf

// Where a shelf stands, and how fast it would go on if it stayed at its latest trusted temperature.
pub data Course { at: Elapsed, heatwork: Heatwork, rate: Rate, target: Heatwork }

// It's unsure when the answer depends on what happened in a gap.
pub type Progress = over | reached | short | unsure

pub fn Course.progress(self) -> Progress {
  if is_over(@heatwork.low, @target) { return :over }
  if @heatwork.low >= @target.high { return :reached }
  if @heatwork.high < @target.low { :short } else { :unsure }
}

fn is_over(work: Int, target: Heatwork) -> Bool {
  i128(work) * 100 > i128(target.high) * over_percent
}

// In whole minutes since the start. The two ends are the same unless there has been a gap.
pub data Due { soonest: Int, latest: Int }

// When a short or unsure shelf would reach its target, unless that might take too long.
pub fn Course.due(self) -> Due? {
  rate = @rate.units
  most_needed = @target.high - @heatwork.low
  if not (0 < most_needed <= rate * longest_wait) { return none }
  latest = (@at + most_needed.ceil_div(rate)).ceil_div(60)
  if @heatwork.low == @heatwork.high and @target.low == @target.high {
    return Due { soonest: latest, latest }
  }

  least_needed = max(@target.low - @heatwork.high, 0)
  Due { soonest: (@at + least_needed / rate) / 60, latest }
}

// The kiln can't be shut off in the past, so a time before `at` is judged as `at` is.
pub fn Course.is_over_by(self, minute: Int) -> Bool {
  is_over(@heatwork.low + @rate.units * max(60 * minute - @at, 0), @target)
}

pub type Readiness = excluded(Exclusion) | no_target | counts(Course)

// `marks` has a list for each of the firing's shelves.
pub fn of_shelf(firing: Firing, marks: [List<Mark>], index: Size, target: Heatwork?) -> Readiness {
  require index < firing.shelves.size and marks.size == firing.shelves.size

  if exclusion(firing, marks, index) is some(reason) { return :excluded(reason) }
  tally = firing.shelves[index].tally
  :counts(Course {
    at: tally.counted_to(),
    heatwork: tally.heatwork,
    rate: if tally.latest is some(latest) { firing.curve.rate_at(latest.temperature) } else { 0 },
    target: target else return :no_target,
  })
}

// ## The whole kiln

pub type ShutOff = unknown | now | if_held(Due)

pub fn shut_off(shelves: [Readiness]) -> ShutOff {
  var found = ShutOff.unknown
  for shelf in shelves {
    :counts(course) = shelf else continue
    if course.progress() is :over | :reached {
      if found is :unknown { found = :now }
      continue
    }

    due = course.due() else return :unknown
    so_far = if found is :if_held(earlier) { earlier } else { due }
    found = :if_held(Due {
      soonest: max(so_far.soonest, due.soonest),
      latest: max(so_far.latest, due.latest),
    })
  }

  found
}
