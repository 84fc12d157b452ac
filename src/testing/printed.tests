// Reads a report back, for a mine whose radios are named r0, r1 and so on.

// One try of a packet.
pub data Transmission { slot: Int, channel: Int, from: Int, to: Int, is_spare: Bool }

// In each of these rows, a dash is read as none.
pub data PlanRow {
  radio: Int,
  parent: Int,
  hops: Int,
  sends: Int,
  carries: Int,
  peak: Int,
  buffer: Int,
  max_delay: Int?,
  for_target: TargetColumns?,  // none if the row doesn't have them
}

pub data TargetColumns { tries: Int?, delivery: Text? }

pub data TrafficRow {
  radio: Int,
  made: Int,
  delivered: Int,
  max_delay: Int?,
  peak: Int,
  dropped: Int = 0,
  retries: Int = 0,
}

pub fn cycle_length(output: Str) -> Int {
  number((output.words().get(1) else panic("there's no cycle")).replace(",", ""))
}

// The length that the first line says no table could beat.
pub fn bound(output: Str) -> Int {
  line = output.lines()[0]
  if line.ends_with(", the shortest that these routes allow") { return cycle_length(output) }
  number(line.cut_text(", where these routes need at least ").1 else panic("there's no bound"))
}

pub fn transmissions(output: Str) -> List<Transmission> {
  var found = List<Transmission>()
  for words in rows(output, "sender>receiver") {
    [slot, channel, ..] = words else panic("a row has a slot and a channel")
    for pair in words[2..] {
      (from, some(to)) = pair.cut('>') else panic("{pair} isn't a transmission")
      found.push(Transmission {
        slot: number(slot),
        channel: number(channel),
        from: radio_id(from),
        to: radio_id(to.trim_prefix(">")),
        is_spare: to.starts_with(">"),
      })
    }
  }

  found
}

pub fn plan_rows(output: Str) -> List<PlanRow> {
  rows(output, "carries").map(words => {
    [radio, parent, hops, sends, carries, peak, buffer, max_delay, ..] =
      words else panic("a column is missing")
    PlanRow {
      radio: radio_id(radio),
      parent: radio_id(parent),
      hops: number(hops),
      sends: number(sends),
      carries: number(carries),
      peak: number(peak),
      buffer: number(buffer),
      max_delay: number_or_dash(max_delay),
      for_target: target_columns(words[8..]),
    }
  })
}

// By radio, with 0 for the portal.
pub fn parents(output: Str) -> List<Int> { [0] + plan_rows(output).map(row => row.parent) }

// By radio, with 0 for the portal.
pub fn loads(output: Str) -> List<Int> { [0] + plan_rows(output).map(row => row.carries) }

// The `tries` column, for the links that carry packets.
pub fn tries(output: Str) -> List<Int> {
  plan_rows(output).filter_map(row => (row.for_target else panic("there's no target")).tries)
}

pub fn traffic_rows(output: Str) -> List<TrafficRow> {
  rows(output, "retries").map(words => {
    [radio, made, delivered, max_delay, peak, dropped, retries] =
      words else panic("a row has seven columns")
    TrafficRow {
      radio: radio_id(radio),
      made: number(made),
      delivered: number(delivered),
      max_delay: number_or_dash(max_delay),
      peak: number(peak),
      dropped: number(dropped),
      retries: number(retries),
    }
  })
}

fn target_columns(words: [Str]) -> TargetColumns? {
  if words.is_empty() { return none }
  [tries, delivery] = words else panic("a target adds two columns")
  TargetColumns {
    tries: number_or_dash(tries),
    delivery: if delivery == "-" { none } else { delivery },
  }
}

// Returns the words of each row of the table that has the given heading.
fn rows(output: Str, heading: Str) -> List<List<Str>> {
  section =
    output.split_text("\n\n").first_where(part => part.contains(heading)) else panic("{heading}")
  section.lines()[1..].map(line => line.words().list())
}

// It has to be written plainly, with no plus sign or leading zero.
fn number(word: Str) -> Int {
  if word.to_int() is some(value) and "{value}" == word { return value }
  panic("{word} isn't a number")
}

fn number_or_dash(word: Str) -> Int? {
  if word == "-" { none } else { number(word) }
}

fn radio_id(name: Str) -> Int {
  number(name.strip_prefix("r") else panic("{name} isn't a radio"))
}
