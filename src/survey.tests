import ./network { Link }

const sample = """
  # Lines can come in any order.
  link gate rampa galería 90%  # a chain of two links
  radio rampa sends 0
  radio galería sends 2 buffer 7
  portal gate
  interfere galería gate

  channels 3
  buffer 2
  cycle 1s
  slot 7.5ms
  """

test "reads every kind of line" {
  (to_gate, to_ramp) = (Link { to: 0, quality: 90 }, Link { to: 1, quality: 90 })
  to_gallery = Link { to: 2, quality: 90 }
  expect parse(sample) == Network {
    radios: [
      Radio { name: "gate", sends: 0, buffer: 0, links: [to_ramp], hears: [1, 2] },
      Radio { name: "rampa", sends: 0, buffer: 2, links: [to_gate, to_gallery], hears: [0, 2] },
      Radio { name: "galería", sends: 2, buffer: 7, links: [to_ramp], hears: [0, 1] },
    ],
    channels: 3,
    slot_time: NanoDuration.of(7500us),
    cycle: 133,
  }
}

test "has defaults, and reads a file from Windows" {
  network = parse("\u{feff}portal p\r\nradio a sends 1\r\nlink p\ta\r\n")
  expect network.channels == 1 and network.slot_time == NanoDuration.of(10ms)
  expect network.radios[1].buffer == 4
  expect network.radios[1].links == [Link { to: 0, quality: 100 }]
}

// Returns the message for a mistake on the line that follows a valid survey.
fn complaint(line: Str) -> Text {
  _ = parse("portal p\nradio a sends 1\nradio b sends 1\nlink p a\n{line}") catch mistake {
    return if mistake.line == 5 { mistake.message } else { "the wrong line" }
  }

  "accepted"
}

test complaint {
  "lnik a b"                 => "expected portal, radio, link, interfere, channels, buffer, slot, cycle, deliver or tries"
  "portal q"                 => "portal is given twice"
  "channels"                 => "channels takes one value"
  "channels 0"               => "channels has to be a whole number from 1 to 4294967295"
  "channels 4294967295"      => "accepted"
  "buffer 4294967296"        => "buffer has to be a whole number from 1 to 4294967295"
  "slot 10"                  => "slot has to be a time above zero, such as 10ms"
  "slot 0ms"                 => "slot has to be a time above zero, such as 10ms"
  "cycle 9ms"                => "cycle has to be a time, such as 2s, of 1 to 4294967295 slots"
  "cycle 10ms"               => "accepted"
  "cycle 497d"               => "accepted"
  "cycle 500d"               => "cycle has to be a time, such as 2s, of 1 to 4294967295 slots"
  "tries"                    => "tries takes one value"
  "tries 0"                  => "tries has to be a whole number from 1 to 4294967295"
  "tries -1"                 => "tries has to be a whole number from 1 to 4294967295"
  "tries 2.5"                => "tries has to be a whole number from 1 to 4294967295"
  "tries 4294967296"         => "tries has to be a whole number from 1 to 4294967295"
  "radio c"                  => "expected radio NAME sends COUNT, and optionally buffer COUNT"
  "radio c sends -1"         => "sends has to be a whole number from 0 to 4294967295"
  "radio c sends 0 buffer 0" => "buffer has to be a whole number from 1 to 4294967295"
  "radio a sends 1"          => "there are two radios named a"
  "radio p sends 1"          => "there are two radios named p"
  "radio c>d sends 1"        => "a name can't contain %, > or a control character"
  "radio 5% sends 1"         => "a name can't contain %, > or a control character"
  "radio \u{1b}c sends 1"    => "a name can't contain %, > or a control character"
  "link"                     => "link takes two or more radios"
  "link a 90%"               => "link takes two or more radios"
  "link a c"                 => "there's no radio named c"
  "link a a"                 => "a is paired with itself"
  "link a b 0%"              => "a link's quality has to be a whole number from 1% to 100%"
  "link a b 101%"            => "a link's quality has to be a whole number from 1% to 100%"
  "interfere a p"            => "a and p are paired twice"
  "interfere a b p"          => "interfere takes two radios"
}

test "reads a target to a thousandth of a percent" (target: Target) {
  written = "{target / 1000}.{(target % 1000).zero_pad(3)}"
  word = each(copy written, copy written.trim_end_chars("0").trim_suffix("."))
  expect parse("portal p\ndeliver {word}%").target == target
}

test "any other target is a mistake" {
  value = each(
    "0%",
    "0.000%",
    "100%",
    "100.001%",
    "99.9999%",
    "99.9000%",
    "99",
    "0.99",
    "99,9%",
    "99 %",
    "%",
    ".5%",
    "99.%",
    "9.9.9%",
    "-1%",
    "+99%",
    "99.-1%",
    "1e1%",
    "99%%",
    "9223372036854775807%",
    "",
  )

  expect complaint("deliver {value}")
    == "deliver has to be above 0% and below 100%, with up to three decimals, such as 99.9%"
}

test "a second target is a mistake, even if it's the same" {
  expect parse("portal p\ndeliver 99%\ndeliver 99%") fails Mistake {
    line: some(3),
    message: "deliver is given twice",
  }
}

test "reads a limit on tries, wherever it is" {
  limit: network.TryLimit = each(1, 3, 65_536, 4_294_967_295)
  text = each("tries {limit}\n{sample}", "{sample}\ntries {limit}")
  expect parse(text) == Network { ..parse(sample), max_tries: limit }
}

test "needs a portal" {
  expect parse("") fails Mistake { line: none, message: "there's no portal line" }
}

test "a comment ends at a carriage return" {
  network =
    parse("portal p\nradio a sends 1\nradio b sends 1\nlink p a b\n# thin rock\rinterfere p b")
  expect network.radios[portal].hears == [1, 2]
}

table LineEnd | text: Str {
  lf          | "\n"
  crlf        | "\r\n"
  cr          | "\r"
}

// Puts a comment on each of the sample's lines, and ends them with these in turn.
fn retyped(ends: [LineEnd], last_line: Str) -> Text {
  var text = ""
  for i, line in sample.lines() { text.add("{line} # noted{ends[i % ends.size].text}") }
  text + last_line
}

test "any mix of line endings gives the same network and line numbers" (
  first: LineEnd,
  rest: List<LineEnd>,
) {
  ends = [first] + rest
  expect parse(retyped(ends, "")) == parse(sample)
  expect parse(retyped(ends, "slot")) fails Mistake { line: some(12), .. }
}

// Returns the line of the mistake that's reported, and how its message begins.
fn first_mistake(text: Str) -> Text {
  _ = parse(text) catch mistake {
    return "{mistake.line else 0}: {mistake.message.words().list().first_items(3).join(" ")}"
  }

  "accepted"
}

// Settings and unknown keywords come first, in the order of their lines. Then come the cycle's
// length, a missing portal, the radios and the pairs.
test first_mistake {
  "channels 0\nlnik"                => "1: channels has to"
  "lnik\nchannels 0"                => "1: expected portal, radio,"
  "cycle\nchannels 0"               => "1: cycle takes one"
  "cycle 1s\ncycle 5ms\nchannels 0" => "2: cycle is given"
  "cycle 5ms\nchannels 0"           => "2: channels has to"
  "radio a\ncycle 5ms"              => "2: cycle has to"
  "radio a"                         => "0: there's no portal"
  "portal p\nlink p\nradio a"       => "3: expected radio NAME"
  "channels 1\nchannels"            => "2: channels takes one"
  "channels 1\nchannels 0"          => "2: channels is given"
  "deliver 99%\ndeliver 0%"         => "2: deliver has to"
}
