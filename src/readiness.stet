// Measures the burning firing's shelves against their targets, to tell when to shut the kiln off.
import ./comparison { Exclusion, exclusion, is_compared }
import ./curve { Rate }
import ./firing { Firing }
import ./heatwork { Heatwork, Mark }
import ./state { State }
import ./units { Elapsed, Name }

// Heatwork is over if it's more than this percentage of its target.
const over_percent = 110

// No time is given for a shelf that might need more seconds than this.
const longest_wait = 24 * 60 * 60

// ## One shelf

// Where a shelf stands, and how fast it would go on if it stayed at its latest trusted temperature.
pub data Course { at: Elapsed, heatwork: Heatwork, rate: Rate, target: Heatwork }

// It's unsure when the answer depends on what happened in a gap.
pub type Progress = over | reached | short | unsure

pub fn Course.progress(self) -> Progress {
  claim (result is :over) == (10 * @heatwork.low > 11 * @target.high)
  claim (result is :over | :reached) == @is_there()
  claim if not @is_there() { (result is :short) == (@heatwork.high < @target.low) }

  if is_over(@heatwork.low, @target) { return :over }
  if @heatwork.low >= @target.high { return :reached }
  if @heatwork.high < @target.low { :short } else { :unsure }
}

// A state is only given if it's true of any two amounts in the ranges.
pub proof fn progress_holds_whatever_the_gaps_hid(course: Course, own: Int, target: Int) {
  require course.heatwork.low <= own <= course.heatwork.high
  require course.target.low <= target <= course.target.high
  claim if course.progress() is :over { 10 * own > 11 * target }
  claim if course.progress() is :reached { own >= target }
  claim if course.progress() is :short { own < target }
}

fn is_over(work: Int, target: Heatwork) -> Bool {
  i128(work) * 100 > i128(target.high) * over_percent
}

// In whole minutes since the start. The two ends are the same unless there has been a gap.
pub data Due { soonest: Int, latest: Int }

// When a short or unsure shelf would reach its target, unless that might take too long.
pub fn Course.due(self) -> Due? {
  claim (result is none) == (@is_there() or @heatwork.low + 86_400 * @rate.units < @target.high)

  // The latest is the first minute by which it would be there, whatever the gaps hid.
  claim if result is some(due) {
    @heatwork.low + @gain_by(due.latest) >= @target.high
      and @heatwork.low + @gain_by(due.latest - 1) < @target.high
  }

  // Of a range, the soonest is the last minute before which it couldn't be, or that of `at`.
  claim if result is some(due) {
    if @heatwork.low == @heatwork.high and @target.low == @target.high {
      due.soonest == due.latest
    } else if @heatwork.high >= @target.low {
      due.soonest == @at / 60
    } else {
      @heatwork.high + @gain_by(due.soonest) <= @target.low
        and @heatwork.high + @gain_by(due.soonest + 1) > @target.low
    }
  }

  rate = @rate.units
  most_needed = @target.high - @heatwork.low
  if not (0 < most_needed <= rate * longest_wait) { return none }
  latest = (@at + most_needed.ceil_div(rate)).ceil_div(60)
  if @heatwork.low == @heatwork.high and @target.low == @target.high {
    return Due { soonest: latest, latest }
  }

  least_needed = max(@target.low - @heatwork.high, 0)
  Due { soonest: (@at + least_needed / rate) / 60, latest }
}

// The kiln can't be shut off in the past, so a time before `at` is judged as `at` is.
pub fn Course.is_over_by(self, minute: Int) -> Bool {
  claim result == (10 * (@heatwork.low + @gain_by(minute)) > 11 * @target.high)

  is_over(@heatwork.low + @rate.units * max(60 * minute - @at, 0), @target)
}

pub type Readiness = excluded(Exclusion) | no_target | counts(Course)

// `marks` has a list for each of the firing's shelves.
pub fn of_shelf(firing: Firing, marks: [List<Mark>], index: Size, target: Heatwork?) -> Readiness {
  require index < firing.shelves.size and marks.size == firing.shelves.size
  claim (result is :counts(_)) == (is_compared(firing, marks, index) and target is not none)
  claim (result is :excluded(_)) == not is_compared(firing, marks, index)
  claim if result is :excluded(reason) { exclusion(firing, marks, index) == reason }
  claim if result is :counts(course) {
    shelf = firing.shelves[index]
    course.target == target
      and course.heatwork == shelf.tally.heatwork
      and course.at == (shelf.tally.latest?.at else 0)
      and course.rate.units
        == if shelf.tally.latest is some(it) {
          firing.curve.exact_rate(it.temperature.units)
        } else {
          0
        }
  }

  if exclusion(firing, marks, index) is some(reason) { return :excluded(reason) }
  tally = firing.shelves[index].tally
  :counts(Course {
    at: tally.counted_to(),
    heatwork: tally.heatwork,
    rate: if tally.latest is some(latest) { firing.curve.rate_at(latest.temperature) } else { 0 },
    target: target else return :no_target,
  })
}

// ## The whole kiln

// It has one for each of the firing's shelves.
pub fn of_kiln(state: State, name: Name) -> List<Readiness> {
  claim if succeeds { result.size == state.firing(name).shelves.size }

  // No shelf that has a target is passed over unless it's left out, and none is shut off short.
  claim if succeeds and state.marks_by_shelf(name) returns marks {
    every index, shelf in state.firing(name).shelves {
      (result[index] is :counts(_))
        == (is_compared(state.firing(name), marks, index) and state.target(shelf.name) is not none)
    }
  }

  claim if succeeds and shut_off(result) is :now {
    every index, shelf in state.firing(name).shelves {
      if result[index] is :counts(_) {
        state.target(shelf.name) is some(target) and shelf.tally.heatwork.low >= target.high
      }
    }
  }

  firing = state.firing(name)
  marks = state.marks_by_shelf(name)
  List.filled_by(firing.shelves.size, index => {
    of_shelf(firing, marks, index, state.target(firing.shelves[index].name))
  })
}

pub type ShutOff = unknown | now | if_held(Due)

pub fn shut_off(shelves: [Readiness]) -> ShutOff {
  claim is_right_for(result, shelves)

  var found = ShutOff.unknown
  for shelf in shelves {
    :counts(course) = shelf else continue
    if course.progress() is :over | :reached {
      if found is :unknown { found = :now }
      continue
    }

    due = course.due() else return :unknown
    so_far = if found is :if_held(earlier) { earlier } else { due }
    found = :if_held(Due {
      soonest: max(so_far.soonest, due.soonest),
      latest: max(so_far.latest, due.latest),
    })
  }

  found
}

// Whether the shelf would certainly be over at the soonest time that's shown.
pub fn Readiness.would_be_over(self, when: ShutOff) -> Bool {
  when is :if_held(due) and self is :counts(course) and course.is_over_by(due.soonest)
}

// Holding the kiln until the latest time that's shown leaves no shelf that counts short.
pub proof fn holding_until_the_latest_is_enough(shelves: [Readiness], course: Course) {
  require shelves.has(:counts(course))
  claim if shut_off(shelves) is :if_held(due) {
    course.heatwork.low + course.gain_by(due.latest) >= course.target.high
  }
}

// ## For the prover

// It has at least its target, whatever the gaps hid.
pub spec fn Course.is_there(self) -> Bool { @heatwork.low >= @target.high }

// What it would gain if it were held from `at` until this minute.
spec fn Course.gain_by(self, minute: Int) -> Int { @rate.units * max(60 * minute - @at, 0) }

spec fn Readiness.is_waited_for(self) -> Bool { self is :counts(course) and not course.is_there() }

spec fn Readiness.due(self) -> Due? {
  if self is :counts(course) { course.due() } else { none }
}

spec fn Readiness.has_no_end(self) -> Bool { @is_waited_for() and @due() is none }

spec fn is_right_for(shut_off: ShutOff, shelves: [Readiness]) -> Bool {
  match shut_off {
    :unknown => (every it in shelves { it is not :counts(_) })
      or any it in shelves { it.has_no_end() }
    :now => (any it in shelves { it is :counts(_) })
      and every it in shelves { not it.is_waited_for() }
    :if_held(last) => (any it in shelves { it.due()?.soonest == last.soonest })
      and (any it in shelves { it.due()?.latest == last.latest })
      and every it in shelves {
        if it.is_waited_for() {
          it.due() is some(due) and due.soonest <= last.soonest and due.latest <= last.latest
        }
      }
  }
}
