// What a probe sends, and what it's told in reply.
import ./units { Degrees, Name }

pub data Datagram {
  probe: Name,
  unix_seconds: Int?,    // none if the probe has no clock
  temperature: Degrees,  // which a failed probe may put far out of range
}

// Only after `retry` is it worth sending the same reading again.
pub type Answer =
  | ok       // It's on disk.
  | old      // This reading, or a later one, is already here, or it's from before the firing.
  | ahead    // Its time is in the future.
  | overdue  // The firing began more than two weeks before it.
  | idle     // No firing is burning.
  | unknown  // The probe isn't on any shelf.
  | failed   // The probe has been set aside.
  | retry    // It may not have been saved.

// Reads "PROBE TIME CELSIUS", where TIME is in Unix seconds or is the word "now".
pub fn parse(bytes: [u8]) -> Datagram? {
  [probe, time, temperature] = (try bytes.utf8()).words().list()[..] else return none
  Datagram {
    probe: try Name.of(probe),
    unix_seconds: if time == "now" { none } else { try Int.of(try time.to_u64()) },
    temperature: try Degrees.from_float(try temperature.to_float(), :half_even),
  }
}

// A reply is about as small as a reading and never parses as one. So a forged sender can't use it
// to flood someone else, or to set two servers answering each other.
pub fn Datagram.reply(self, answer: Answer) -> Text {
  time = @unix_seconds.map(it => "{it}") else "now"
  "{answer.name} {time}\n"
}

expect parse("p1 1700000000 1280.25\n")
  == Datagram { probe: "p1", unix_seconds: 1_700_000_000, temperature: 1280.25 }

expect parse("p1 now 25.0625")?.temperature == 25.06
expect parse("p1 now -3") == Datagram { probe: "p1", unix_seconds: none, temperature: -3 }

expect parse(
  each(
    "",
    "p1 5",
    "p1 5 6 7",
    "p1 -5 20",
    "p1 5 hot",
    "p1 5 nan",
    "p1 5 1e99",
    "p1 {u64.max_value()} 20",
  )
) is none

test "a reply is never taken for a reading" (datagram: Datagram, answer: Answer) {
  expect parse(datagram.reply(answer)) is none
}
