// Works out which segments a DASH template stands for, and what their URLs are.
import time
import ./mpd { Element }
import ./paths { max_path_bytes }

// How many segments a series is taken to have if the manifest doesn't say where it ends.
const open_ended_count = 1000

// Returns the length of each period, if the manifest settles it.
pub fn period_lengths(mpd: Element, periods: [read Element]) -> List<Duration?> {
  var lengths = List<Duration?>(), previous_end: Duration? = 0s
  for i, period in periods {
    start = duration_in(period, "start") else previous_end
    end = match periods.get(i + 1) {
      some(next) => duration_in(next, "start")
      none => duration_in(mpd, "mediapresentationduration")
    }

    length = duration_in(period, "duration") else combined(start, end, (from, to) => to - from)
    previous_end = combined(start, length, (from, size) => from + size)
    lengths.push(length)
  }

  lengths
}

fn combined(a: Duration?, b: Duration?, f: fn(Duration, Duration) -> Duration) -> Duration? {
  f(try a, try b)
}

// Some packagers write every unit, as in `P0Y0M0DT0H0M8.000S`.
fn duration_in(element: Element, attribute: Str) -> Duration? {
  written = try element.tag.get(attribute)
  time.parse_duration(written.trim().replace("P0Y", "P").replace("P0M", "P"))
}

// The SegmentBase, SegmentList and SegmentTemplate elements that apply to a representation, with
// the nearest last. Each inherits what it doesn't say.
pub data SegmentInfo { levels: List<read Element> = [] }

pub fn SegmentInfo.with_attribute(self, name: Str) -> read Element? {
  try @levels.last_where(level => level.tag.get(name) is not none)
}

pub fn SegmentInfo.with_child(self, name: Str) -> read Element? {
  try @levels.last_where(level => level.child(name) is not none)
}

fn SegmentInfo.number(self, name: Str) -> u64? { @with_attribute(name)?.number(name) }

// `time` is in the template's timescale. Only a timeline can cut a segment into several parts.
pub data Segment { number: i128 = 0, time: i128 = 0, part: i128 = 1 }

pub fn SegmentInfo.for_each_segment<E>(self, period_length: Duration?, visit: fn(Segment) fails E)
    fails E {
  var next = Segment { number: @number("startnumber") else 1 }
  offset: i128 = @number("presentationtimeoffset") else 0
  timescale: i128 = u32.of(@number("timescale") else 1) else return
  period_end =
    period_length.map(length => offset + divided_up(length.micros() * timescale, 1_000_000))
  last_number = @number("endnumber")

  // A plain `duration` is like a timeline with one series, which runs to the period's end.
  timeline = @with_child("segmenttimeline")?.child("segmenttimeline")
  for i in 0..(timeline?.children.size else 1) {
    var length: i128 = @number("duration") else 0, repeats: u64? = none, parts: i128 = 1
    var end = period_end
    if timeline is some(entries) {
      series = entries.children[i]
      next.time = series.number("t").map(t => i128(t)) else next.time
      next.number = series.number("n").map(n => i128(n)) else next.number
      length = series.number("d") else 0
      repeats = if series.tag.get("r") is none { 0 } else { series.number("r") }  // none for -1
      parts = max(series.number("k") else 1, 1)
      if entries.children.get(i + 1)?.number("t") is some(t) { end = i128(t) }
    } else {
      next.time = offset
    }

    var count: i128 = match (repeats, end, last_number) {
      (some(more), _, _) => i128(more) + 1
      (_, some(at), _) if length > 0 => divided_up(at - next.time, length)
      (_, _, some(last)) => i128(last) - next.number + 1
      else => open_ended_count
    }

    if last_number is some(last) { count = min(count, i128(last) - next.number + 1) }
    while count > 0 {
      next.part = 1
      while next.part <= parts {
        visit(next)
        next.part += 1
      }

      next.number += 1
      next.time += length
      count -= 1
    }
  }
}

fn divided_up(a: i128, b: i128) -> i128 { (a + b - 1) / b }

// What's between each pair of `$`, such as `Number%05d`. It's empty for `$$`, which is a `$`.
fn identifiers_in(template: Str) -> List<Str> {
  var identifiers = List<Str>()
  for i, piece in template.split('$').list() {
    if i % 2 == 1 and piece != "" { identifiers.push(piece.cut('%').0) }
  }

  identifiers
}

pub fn is_spelled_out(template: Str) -> Bool { identifiers_in(template).is_empty() }

pub fn differs_by_segment(template: Str) -> Bool {
  identifiers_in(template).any(name => name is "Number" | "Time" | "SubNumber")
}

// Returns none if a player couldn't fill it in, or if it would be too long to name a file.
pub fn filled_in(template: Str, representation: Element, segment: Segment) -> Text? {
  var url = "", is_identifier = false
  for piece in template.split('$') {
    url.add(if is_identifier { try value_of(piece, representation, segment) } else { piece })
    if url.size > max_path_bytes { return none }
    is_identifier = not is_identifier
  }

  url
}

fn value_of(identifier: Str, representation: Element, segment: Segment) -> Text? {
  (name, format) = identifier.cut('%')
  number: i128 = match name {
    "" => return "$"
    "RepresentationID" => return copy try representation.tag.get("id")
    "Bandwidth" => try representation.number("bandwidth")
    "Number" => segment.number
    "Time" => segment.time
    "SubNumber" => segment.part
    else => return none
  }

  digits = try (format else "d").strip_suffix("d")
  width = if digits == "" { 0 } else { try digits.to_int() }
  if 0 <= width <= max_path_bytes { "{number}".pad_start(width, '0') } else { none }
}
