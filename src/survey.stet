// Reads a survey, the text file that describes a network. README.md gives the format.
import time { NanoDuration }
import ./network {
  Network, Quality, Radio, RadioId, Target, TryLimit, is_well_formed, loss_free, portal,
}

// The line is none if the mistake is something that the whole survey lacks.
pub data Mistake { line: Int?, message: Text }

// What a line can begin with.
type Keyword =
  | portal
  | radio
  | link
  | interfere
  | channels
  | buffer
  | slot
  | cycle
  | deliver
  | tries

// The keyword is none if the first word isn't one.
type Line { number: Int, keyword: Keyword?, words: List<Str> }

fn Line.mistake(self, take message: Text) -> Mistake { Mistake { line: @number, message } }

// What a survey can give only once, and the defaults.
type Settings {
  portal_name: Text? = none,
  channels: u32 = 1,
  buffer: u32 = 4,
  slot_time: NanoDuration = NanoDuration.of(10ms),
  cycle: u32? = none,
  target: Target? = none,
  max_tries: TryLimit? = none,
}

// Lines can come in any order, so this reads the settings, then the radios, and then the pairs. Of
// several mistakes, the one that it meets first is reported.
pub fn parse(text: Str) -> Network {
  claim if succeeds { is_well_formed(result) }

  lines = significant_lines(text)
  Settings { portal_name, channels, buffer, slot_time, cycle, target, max_tries } =
    parse_settings(lines)
  name = portal_name else fail Mistake { line: none, message: "there's no portal line" }
  radios: List<Radio> = [Radio { name, sends: 0, buffer: 0 }]
  var network = Network { radios, channels, slot_time, cycle, target, max_tries }
  ids = add_radios(edit network, lines, buffer)
  add_pairs(edit network, lines, ids)
  network.sort_neighbors()
  network
}

// A lone carriage return ends a line too, as it does in an editor, so a comment can't hide the
// next.
fn significant_lines(text: Str) -> List<Line> {
  var lines = List<Line>()
  for index, line in text.lines().flat_map(piece => piece.split('\r').list()) {
    words = line.cut('#').0.words().list()
    if words.is_empty() { continue }
    lines.push(Line { number: index + 1, keyword: Keyword.from_name(words[0]), words })
  }

  lines
}

fn parse_settings(lines: [Line]) -> Settings {
  claim if succeeds { result.channels > 0 and result.buffer > 0 }

  var settings = Settings {}, seen = Set<Text>(), cycle_line: Line? = none
  for line in lines {
    keyword = line.keyword else fail line.mistake("expected {keyword_list()}")
    match keyword {
      :radio | :link | :interfere => {}  // These aren't settings.
      :portal => settings.portal_name = parse_name(line, only_value(line, edit seen))
      :channels => settings.channels = parse_count(line, "channels", only_value(line, edit seen), 1)
      :buffer => settings.buffer = parse_count(line, "buffer", only_value(line, edit seen), 1)
      :slot => settings.slot_time = parse_slot_time(line, only_value(line, edit seen))
      :tries => settings.max_tries = parse_count(line, "tries", only_value(line, edit seen), 1)
      :deliver => {
        // The target comes first, so that `deliver 99 %` is told how one is written.
        settings.target = parse_target(line)
        _ = only_value(line, edit seen)
      }
      :cycle => {
        // Its slots can't be counted yet, as a later line may give their length.
        _ = only_value(line, edit seen)
        cycle_line = line
      }
    }
  }

  if cycle_line is some(line) { settings.cycle = parse_cycle(line, settings.slot_time) }
  settings
}

fn keyword_list() -> Text {
  names = Keyword.all.map(keyword => keyword.name)
  "{names[..names.size - 1].join(", ")} or {names[names.size - 1]}"
}

// A setting is given once, with one value. `seen` has those that were given on earlier lines.
fn only_value(line: Line, edit seen: Set<Text>) -> Str {
  setting = line.words[0]
  [_, value] = line.words else fail line.mistake("{setting} takes one value")
  if not seen.add(setting) { fail line.mistake("{setting} is given twice") }
  value
}

// Returns every radio's id by its name, the portal's included.
fn add_radios(edit network: Network, lines: [Line], usual_buffer: u32) -> Map<Text, RadioId> {
  proved require is_well_formed(network) and usual_buffer > 0
  claim is_well_formed(network)

  var ids = Map<Text, RadioId>()
  ids[network.radios[portal].name] = portal
  for line in lines {
    if line.keyword != :radio { continue }
    radio = parse_radio(line, usual_buffer)
    if ids.has(radio.name) { fail line.mistake("there are two radios named {radio.name}") }
    ids[radio.name] = RadioId(network.radios.size)
    network.radios.push(radio)
  }

  ids
}

fn parse_radio(line: Line, usual_buffer: u32) -> Radio {
  claim if succeeds {
    result.links == [] and result.hears == [] and (usual_buffer == 0 or result.buffer > 0)
  }

  (name, sends, buffer) = match line.words {
    [_, name, "sends", sends] => (name, sends, usual_buffer)
    [_, name, "sends", sends, "buffer", size] => (name, sends, parse_count(line, "buffer", size, 1))
    else => fail line.mistake("expected radio NAME sends COUNT, and optionally buffer COUNT")
  }

  Radio { name: parse_name(line, name), sends: parse_count(line, "sends", sends, 0), buffer }
}

fn add_pairs(edit network: Network, lines: [Line], ids: Map<Text, RadioId>) {
  proved require is_well_formed(network)
  claim is_well_formed(network)

  var pairs_seen = Set<(RadioId, RadioId)>()
  for line in lines {
    invariant is_well_formed(network)

    keyword = line.keyword
    if keyword != :link and keyword != :interfere { continue }
    percent = if keyword == :link { line.words.last()?.strip_suffix("%") } else { none }
    quality = if percent is some(digits) { parse_quality(line, digits) } else { loss_free }
    names = line.words[1..line.words.size - Int(percent is not none)]
    if keyword == :interfere and names.size != 2 { fail line.mistake("interfere takes two radios") }

    if names.size < 2 { fail line.mistake("link takes two or more radios") }

    for i in 1..names.size {
      a = find_radio(line, ids, names[i - 1])
      b = find_radio(line, ids, names[i])
      if a == b { fail line.mistake("{names[i]} is paired with itself") }
      if not pairs_seen.add((min(a, b), max(a, b))) {
        fail line.mistake("{names[i - 1]} and {names[i]} are paired twice")
      }

      if keyword == :link {
        network.add_link(a, b, quality)
      } else {
        network.add_interference(a, b)
      }
    }
  }
}

fn find_radio(line: Line, ids: Map<Text, RadioId>, name: Str) -> RadioId {
  ids.get(name) else fail line.mistake("there's no radio named {name}")
}

// A link's quality ends in %, and the table writes a transmission as sender>receiver.
fn parse_name(line: Line, word: Str) -> Text {
  if word.char_list().any(c => c is '%' | '>' or c.is_unsafe_to_print()) {
    fail line.mistake("a name can't contain %, > or a control character")
  }

  word
}

fn parse_count(line: Line, what: Str, word: Str, least: u32) -> u32 {
  if word.parse_digits(10) is some(n) and least <= n <= u32.max_value() { return u32(n) }
  fail line.mistake("{what} has to be a whole number from {least} to {u32.max_value()}")
}

fn parse_quality(line: Line, digits: Str) -> Quality {
  if digits.parse_digits(10) is some(n) and 1 <= n <= 100 { return Quality(n) }
  fail line.mistake("a link's quality has to be a whole number from 1% to 100%")
}

fn parse_target(line: Line) -> Target {
  if line.words is [_, word] and parse_percentage(word) is some(target) { return target }
  fail line.mistake(
    "deliver has to be above 0% and below 100%, with up to three decimals, such as 99.9%"
  )
}

fn parse_percentage(word: Str) -> Target? {
  (whole, after_point) = (try word.strip_suffix("%")).cut('.')
  decimals = after_point else "0"
  percent = try whole.parse_digits(10)
  if percent >= 100 or decimals.size > 3 { return none }
  Target.of(percent * 1000 + (try decimals.parse_digits(10)) * Int(10).pow(3 - decimals.size))
}

// A slot is counted in a crystal's ticks, so it's seldom a whole number of microseconds.
fn parse_slot_time(line: Line, word: Str) -> NanoDuration {
  if parse_nanoseconds(word) is some(ns) and ns > 0 { return NanoDuration { ns } }
  fail line.mistake("slot has to be a time above zero, such as 10ms")
}

// Rounds down to whole slots, so that the radios report at least as often as was asked.
fn parse_cycle(line: Line, slot_time: NanoDuration) -> u32 {
  if parse_cycle_time(line.words[1]) is some(ns) and 1 <= ns / slot_time.ns <= u32.max_value() {
    return u32(ns / slot_time.ns)
  }

  fail line.mistake("cycle has to be a time, such as 2s, of 1 to {u32.max_value()} slots")
}

// Returns nanoseconds. Only the coarser parser knows of days.
fn parse_cycle_time(word: Str) -> i128? {
  if parse_nanoseconds(word) is some(ns) { return ns }
  i128((try time.parse_duration(word)).micros()) * 1000
}

fn parse_nanoseconds(word: Str) -> Int? {
  NanoDuration.parse(word).ns catch _ { none }
}
