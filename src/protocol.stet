// Parses the lines that the kiln master types.
import ./curve { Curve, PerHour, Point, Rate }
import ./refusal { Refusal }
import ./units { Celsius, Degrees, Name }

pub type Request = query(Query) | command(Command)
pub type Query = help | curve(Name)
pub type Command = set_curve(Name, Curve)

table Verb | usage: Str {
  curve    | "curve CURVE [CELSIUS=RATE ...]"
  help     | "help"
}

pub fn usage() -> List<Text> { Verb.all.map(verb => Text(verb.usage)) }

pub fn parse(line: [u8]) -> Request fails Refusal {
  text = line.utf8() else fail :unknown_command
  words = text.words().list()
  verb = Verb.from_name(words.first() else "") else fail :unknown_command
  match (verb, words[1..]) {
    (:help, []) => :query(:help)
    (:curve, [name]) => :query(:curve(parse_name(name)))
    (:curve, [name, ..]) => :command(:set_curve(parse_name(name), parse_curve(words[2..])))
    else => fail :bad_arguments
  }
}

fn parse_name(word: Str) -> Name fails Refusal { Name.of(word) else fail :bad_name }

fn parse_curve(words: [Str]) -> Curve fails Refusal {
  points = words.map(word => parse_point(word) else fail Refusal.bad_point)
  Curve.of(points) else fail :bad_curve
}

fn parse_point(word: Str) -> Point? {
  (temperature, rate) = word.cut('=')
  Point {
    temperature: try Celsius.of(try Degrees.read(temperature)),
    rate: try Rate.of(try PerHour.read(try rate)),
  }
}
