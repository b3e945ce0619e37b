// Makes up a video's files, writes a manifest for them as a packager would, and scans it.
import ./finder { References }
import ./references

fn found(manifest: Str) -> References { references.find("v/a.mpd", manifest, ["cdn.example"]) }

// The manifest's own text gives other guesses, such as the template itself.
fn segments_in(manifest: Str) -> List<Text> {
  found(manifest).mentions
    .filter(name => name.ends_with(".m4s") and name.contains("seg-"))
    .filter(name => not name.has('$'))
}

type Level = Int where 1 <= it <= 3
type Few = Int where 1 <= it <= 4

// `folders` says which of the MPD, the Period, the AdaptationSet and the Representation have one.
data Layout { folders: [Bool; 4], level: Level, is_written_last: Bool, has_prefix: Bool }

// Two representations, lo and hi, share `segments`, or each has a copy.
fn Layout.manifest(self, segments: Str, seconds: Int) -> Text {
  var inner = ""
  for level, element in reverse ["MPD", "Period", "AdaptationSet", "Representation"] {
    own = (if @folders[level] { "<BaseURL> f{level}/ </BaseURL>" } else { "" })
      + (if level == @level { segments } else { "<Title/>" })
    body = if @is_written_last { inner + own } else { own + inner }
    attributes: List<Text> = match level {
      0 => ["mediaPresentationDuration='PT{seconds}S'"]
      3 => ["id='lo'", "id='hi'"]
      else => [""]
    }

    inner = attributes.map(attribute => "<{element} {attribute}>{body}</{element}>").join("\n")
  }

  if @has_prefix { inner.replace("<", "<d:").replace("<d:/", "</d:") } else { inner }
}

fn Layout.folder(self) -> Text {
  "v/" + List.filled_by(4, level => if @folders[level] { "f{level}/" } else { "" }).join("")
}

test "a manifest needs just the files that it lists, wherever it says so" (
  layout: Layout,
  count: Few,
) {
  names = List.filled_by(count, i => "s{i}.mp4")
  urls = names.map(name => "<SegmentURL media='{name}'/>").join("")
  segments = "<SegmentList><Initialization sourceURL='i.mp4'/>{urls}</SegmentList>"
  expect found(layout.manifest(segments, 8))
    == References { needs: (["i.mp4"] + names).map(name => layout.folder() + name) }
}

type Timing = by_duration | numbered_timeline | timed_timeline | open_timeline

test "a template yields just the segments that the video was cut into" (
  layout: Layout,
  timing: Timing,
  length: Few,
  first: Few,
  scale: Few,
  seconds: Few,
) {
  var starts = List<Int>(), time = 0
  while time < seconds * scale {
    starts.push(time)
    time += length
  }

  is_timed = timing is :timed_timeline | :open_timeline
  media = "$RepresentationID$/seg-{if is_timed { "$Time$" } else { "$Number%03d$" }}.m4s"
  ending = match timing {
    :by_duration => "duration='{length}'>"
    :numbered_timeline =>
      "><SegmentTimeline>{"<S d='{length}'/>".repeat(starts.size)}</SegmentTimeline>"
    :timed_timeline =>
      "><SegmentTimeline><S t='0' d='{length}' r='{starts.size - 1}'/></SegmentTimeline>"
    :open_timeline => "><SegmentTimeline><S d='{length}' r='-1'/></SegmentTimeline>"
  }

  template = "<SegmentTemplate media='{media}' startNumber='{first}' timescale='{scale}' {ending}"
  var expected = List<Text>()
  for id in ["lo", "hi"] {
    for i, start in starts {
      label = if is_timed { "{start}" } else { (first + i).zero_pad(3) }
      expected.push("{layout.folder()}{id}/seg-{label}.m4s")
    }
  }

  manifest = layout.manifest("{template}</SegmentTemplate>", seconds)
  expect segments_in(manifest) == expected.sorted() and found(manifest).needs == []
}
