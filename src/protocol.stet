// Parses the lines that the kiln master types.
import time
import ./curve { Curve, PerHour, Point, Rate }
import ./firing { Placement }
import ./heatwork { period, Units }
import ./refusal { Refusal }
import ./target { Amount, Setting }
import ./units { Celsius, Degrees, longest_firing, Name, Offset }

pub type Request = query(Query) | command(Command)

pub type Query =
  | help
  | curve(Name)
  | firings
  | status(Name?)
  | lag(Name?)
  | compare(Name?)
  | ready
  | offsets
  | stages(firing: Name?, shelf: Name?)

pub type Command =
  | set_curve(Name, Curve)
  | start(Start)
  | replace(Placement)
  | set_offset(probe: Name, offset: Offset)
  | set_targets(List<Setting>)
  | copy_targets(from: Name, periods: Size)
  | finish
  | favorite(Name)
  | forget(Name)

pub data Start { name: Name, curve: Name, since: Moment?, placements: List<Placement> }

table Verb | usage: Str {
  curve    | "curve CURVE [CELSIUS=RATE ...]"
  start    | "start FIRING CURVE [TIME] SHELF=PROBE ..."
  replace  | "replace SHELF=PROBE"
  offset   | "offset [PROBE=DEGREES]"
  finish   | "finish"
  status   | "status [FIRING]"
  lag      | "lag [FIRING]"
  stages   | "stages [FIRING [SHELF]]"
  favorite | "favorite FIRING"
  compare  | "compare [FIRING]"
  target   | "target SHELF=AMOUNT ... | target FIRING H:MM"
  ready    | "ready"
  firings  | "firings"
  forget   | "forget FIRING"
  help     | "help"
}

pub fn usage() -> List<Text> { Verb.all.map(verb => Text(verb.usage)) }

pub fn parse(line: [u8]) -> Request fails Refusal {
  text = line.utf8() else fail :unknown_command
  words = text.words().list()
  verb = Verb.from_name(words.first() else "") else fail :unknown_command
  match (verb, words[1..]) {
    (:help, []) => :query(:help)
    (:curve, [name]) => :query(:curve(parse_name(name)))
    (:curve, [name, ..]) => :command(:set_curve(parse_name(name), parse_curve(words[2..])))
    (:start, [name, curve, _, ..]) => :command(:start(parse_start(name, curve, words[3..])))
    (:replace, [placement]) => :command(:replace(parse_placement(placement)))
    (:offset, []) => :query(:offsets)
    (:offset, [word]) => :command(parse_set_offset(word))
    (:finish, []) => :command(:finish)
    (:status, []) => :query(:status(none))
    (:status, [name]) => :query(:status(parse_name(name)))
    (:lag, []) => :query(:lag(none))
    (:lag, [name]) => :query(:lag(parse_name(name)))
    (:stages, []) => :query(:stages(none, none))
    (:stages, [name]) => :query(:stages(parse_name(name), none))
    (:stages, [name, shelf]) => :query(:stages(parse_name(name), parse_name(shelf)))
    (:favorite, [name]) => :command(:favorite(parse_name(name)))
    (:compare, []) => :query(:compare(none))
    (:compare, [name]) => :query(:compare(parse_name(name)))
    (:target, [name, at]) if not name.has('=') =>
      :command(:copy_targets(parse_name(name), parse_periods(at) else fail :bad_time))
    (:target, [_, ..]) => :command(:set_targets(words[1..].map(word => parse_setting(word))))
    (:ready, []) => :query(:ready)
    (:forget, [name]) => :command(:forget(parse_name(name)))
    (:firings, []) => :query(:firings)
    else => fail :bad_arguments
  }
}

fn parse_name(word: Str) -> Name fails Refusal { Name.of(word) else fail :bad_name }

fn parse_curve(words: [Str]) -> Curve fails Refusal {
  points = words.map(word => parse_point(word) else fail Refusal.bad_point)
  Curve.of(points) else fail :bad_curve
}

fn parse_point(word: Str) -> Point? {
  (temperature, rate) = word.cut('=')
  Point {
    temperature: try Celsius.of(try Degrees.read(temperature)),
    rate: try Rate.of(try PerHour.read(try rate)),
  }
}

fn parse_start(name: Str, curve: Str, rest: [Str]) -> Start fails Refusal {
  require not rest.is_empty()

  has_time = rest.size > 1 and not rest[0].has('=')
  Start {
    name: parse_name(name),
    curve: parse_name(curve),
    since: if has_time { time.parse(rest[0]) else fail :bad_start } else { none },
    placements: rest[if has_time { 1 } else { 0 }..].map(word => parse_placement(word)),
  }
}

fn parse_placement(word: Str) -> Placement fails Refusal {
  (shelf, some(probe)) = word.cut('=') else fail :bad_placement
  Placement { shelf: parse_name(shelf), probe: parse_name(probe) }
}

fn parse_set_offset(word: Str) -> Command fails Refusal {
  (probe, some(degrees)) = word.cut('=') else fail :bad_offset
  :set_offset(parse_name(probe), parse_offset(degrees) else fail :bad_offset)
}

fn parse_offset(word: Str) -> Offset? {
  // `read` would also take an exponent, or zeros after the second decimal place.
  if word.lower_ascii().has('e') or (word.cut('.').1 else "").size > 2 { return none }
  Offset.of(try Degrees.read(word))
}

fn parse_setting(word: Str) -> Setting fails Refusal {
  (name, some(amount)) = word.cut('=') else fail :bad_target
  shelf = parse_name(name)
  if amount == "none" { return Setting { shelf, amount: none } }
  Setting { shelf, amount: parse_amount(amount) else fail :bad_target }
}

fn parse_amount(word: Str) -> Amount? { Amount.of(try Units.read(word)) }

// Reads H:MM as a whole number of periods.
fn parse_periods(word: Str) -> Size? {
  (hours, some(minutes)) = word.cut(':') else return none
  if minutes.size != 2 { return none }
  seconds = 3600 * (try hours.parse_digits_max(10, longest_firing / 3600))
    + 60 * (try minutes.parse_digits_max(10, 59))
  if seconds <= longest_firing and seconds % period == 0 { seconds / period } else { none }
}
