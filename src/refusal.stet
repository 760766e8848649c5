// Why a command wasn't carried out. A command that's refused changes nothing.

pub table Refusal | message: Str {
  unknown_command | "that isn't a command"
  bad_arguments   | "that command takes other words; try help"
  bad_name        | "a name is 1 to 64 bytes, with no space, = or control character"
  bad_point       | "a point is CELSIUS=RATE, from -50 to 1800 and from 0 to 1000000"
  bad_curve       | "a curve has 2 to 200 points, whose temperatures rise and whose rates don't fall"
  no_such_curve   | "there's no such curve"
}
