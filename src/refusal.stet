// Why a command wasn't carried out. A command that's refused changes nothing.

pub table Refusal   | message: Str {
  unknown_command   | "that isn't a command"
  bad_arguments     | "that command takes other words; try help"
  bad_name          | "a name is 1 to 64 bytes, with no space, = or control character"
  bad_point         | "a point is CELSIUS=RATE, from -50 to 1800 and from 0 to 1000000"
  bad_curve         | "a curve has 2 to 200 points, whose temperatures rise and whose rates don't fall"
  no_such_curve     | "there's no such curve"
  bad_placement     | "list each shelf as SHELF=PROBE"
  bad_start         | "a start is a time such as 2027-01-06T08:00:00+08:00, and not in the future"
  too_many_shelves  | "a firing has at most 64 shelves"
  shelf_twice       | "a shelf is listed twice"
  probe_in_use      | "a probe can be on only one shelf"
  name_in_use       | "there's already a firing with that name"
  no_such_firing    | "there's no such firing"
  still_burning     | "finish the firing that's burning first"
  not_burning       | "no firing is burning"
  no_such_shelf     | "there's no such shelf"
  probe_failed      | "that probe has already failed in this firing"
  too_many_failures | "too many probes have failed in this firing"
  no_favorite       | "choose a favorite first"
  other_curve       | "the favorite was counted with another curve, so the two can't be compared"
  is_favorite       | "choose another favorite first"
  bad_target        | "a target is SHELF=AMOUNT, from 0.01 to 1000000000 in hundredths, or SHELF=none"
  bad_time          | "a time is H:MM since the start, in whole 5 minutes and within 14 days"
  not_finished      | "targets can only be copied from a finished firing"
  target_curve      | "that firing was counted with another curve, so it can't give targets"
  nothing_to_copy   | "no shelf would get a target from that firing at that time"
  bad_offset        | "an offset is PROBE=DEGREES, from -50 to 50 with at most two decimal places"
}
