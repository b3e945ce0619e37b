// Makes up a video's files, writes a manifest for them as a packager would, and scans it.
import ./finder { References }
import ./references

fn found(manifest: Str) -> References { references.find("v/a.mpd", manifest, ["cdn.example"]) }

// The manifest's own text gives other guesses, such as the template itself.
fn segments_in(manifest: Str) -> List<Text> {
  found(manifest).mentions
    .filter(name => name.ends_with(".m4s") and name.contains("seg-"))
    .filter(name => not name.has('$'))
}

type Level = Int where 1 <= it <= 3
type Few = Int where 1 <= it <= 4

// `folders` says which of the MPD, the Period, the AdaptationSet and the Representation have one.
data Layout { folders: [Bool; 4], level: Level, is_written_last: Bool, has_prefix: Bool }

// Two representations, lo and hi, share `segments`, or each has a copy.
fn Layout.manifest(self, segments: Str, seconds: Int) -> Text {
  var inner = ""
  for level, element in reverse ["MPD", "Period", "AdaptationSet", "Representation"] {
    own = (if @folders[level] { "<BaseURL> f{level}/ </BaseURL>" } else { "" })
      + (if level == @level { segments } else { "<Title/>" })
    body = if @is_written_last { inner + own } else { own + inner }
    attributes: List<Text> = match level {
      0 => ["mediaPresentationDuration='PT{seconds}S'"]
      3 => ["id='lo'", "id='hi'"]
      else => [""]
    }

    inner = attributes.map(attribute => "<{element} {attribute}>{body}</{element}>").join("\n")
  }

  if @has_prefix { inner.replace("<", "<d:").replace("<d:/", "</d:") } else { inner }
}

fn Layout.folder(self) -> Text {
  "v/" + List.filled_by(4, level => if @folders[level] { "f{level}/" } else { "" }).join("")
}

test "a manifest needs just the files that it lists, wherever it says so" (
  layout: Layout,
  count: Few,
) {
  names = List.filled_by(count, i => "s{i}.mp4")
  urls = names.map(name => "<SegmentURL media='{name}'/>").join("")
  segments = "<SegmentList><Initialization sourceURL='i.mp4'/>{urls}</SegmentList>"
  expect found(layout.manifest(segments, 8))
    == References { needs: (["i.mp4"] + names).map(name => layout.folder() + name) }
}

type Timing = by_duration | numbered_timeline | timed_timeline | open_timeline

test "a template yields just the segments that the video was cut into" (
  layout: Layout,
  timing: Timing,
  length: Few,
  first: Few,
  scale: Few,
  seconds: Few,
) {
  var starts = List<Int>(), time = 0
  while time < seconds * scale {
    starts.push(time)
    time += length
  }

  is_timed = timing is :timed_timeline | :open_timeline
  media = "$RepresentationID$/seg-{if is_timed { "$Time$" } else { "$Number%03d$" }}.m4s"
  ending = match timing {
    :by_duration => "duration='{length}'>"
    :numbered_timeline =>
      "><SegmentTimeline>{"<S d='{length}'/>".repeat(starts.size)}</SegmentTimeline>"
    :timed_timeline =>
      "><SegmentTimeline><S t='0' d='{length}' r='{starts.size - 1}'/></SegmentTimeline>"
    :open_timeline => "><SegmentTimeline><S d='{length}' r='-1'/></SegmentTimeline>"
  }

  template = "<SegmentTemplate media='{media}' startNumber='{first}' timescale='{scale}' {ending}"
  var expected = List<Text>()
  for id in ["lo", "hi"] {
    for i, start in starts {
      label = if is_timed { "{start}" } else { (first + i).zero_pad(3) }
      expected.push("{layout.folder()}{id}/seg-{label}.m4s")
    }
  }

  manifest = layout.manifest("{template}</SegmentTemplate>", seconds)
  expect segments_in(manifest) == expected.sorted() and found(manifest).needs == []
}

fn video(inside: Str, mpd: Str = "mediaPresentationDuration='PT8S'") -> Text {
  "<?xml version='1.0'?><MPD {mpd}><Period><AdaptationSet>"
    + "<Representation id='hd' bandwidth='800'>{inside}</Representation></AdaptationSet></Period></MPD>"
}

test "each file that a manifest spells out is needed" {
  inside = each(
    `<BaseURL>b.mp4</BaseURL>`,
    `<BaseURL><![CDATA[b]]>&#46;mp4?a=1&amp;b=2</BaseURL><SegmentBase indexRange="0-9"/>`,
    `<BaseURL>b.mp4</BaseURL><SegmentList><SegmentURL mediaRange="0-9"/></SegmentList>`,
    `<BaseURL>https://cdn.example/assets/v/b.mp4</BaseURL><BaseURL>//other.example/c.mp4</BaseURL>`,
    `<BaseURL>b.mp4</BaseURL><SegmentTemplate media="$Number$"><Initialization/></SegmentTemplate>`,
    `<SegmentBase><RepresentationIndex sourceURL="b.mp4"/></SegmentBase>`,
    `<SegmentList><SegmentURL index="b.mp4"/><!-- <SegmentURL media="c.mp4"/> --></SegmentList>`,
    `<BaseURL>hd/</BaseURL><SegmentTemplate initialization="../b.mp4" media="$Number$.m4s"/>`,
    `<Label><BaseURL>c/</BaseURL></Label><SegmentTemplate media="b.mp4?n=$Number$"/>`,
  )

  expect found(video(inside)).needs == ["v/b.mp4"]
}

test "a player may use any BaseURL, and one on another host only gives mentions" {
  bases =
    "<BaseURL>a/</BaseURL><BaseURL>b/</BaseURL><BaseURL>//other.example/v2/assets/c/</BaseURL>"
  references = found(video("{bases}<SegmentList><SegmentURL media='s.mp4'/></SegmentList>"))
  expect references.needs == ["v/a/s.mp4", "v/b/s.mp4"] and references.mentions.has("c/s.mp4")
}

test "a template's other identifiers are filled in" {
  template = `<SegmentTemplate initialization="$RepresentationID$" duration="8" `
    + `media="$$$Bandwidth%05d$-$Number%d$" index="$Number$.sidx" bitstreamSwitching="$Unknown$"/>`
  mentions = found(video(template)).mentions
  for name in ["v/hd", "v/$00800-1", "v/1.sidx"] { expect mentions.has(name) }
}

test "a timeline can have gaps, parts and numbers of its own, and can be cut short" {
  (media, attributes, series, labels) = each(
    ("$Time$", "", "<S t='5' d='2' r='1'/><S t='20' d='3'/><S d='1'/>", "20 23 5 7"),
    ("$Time$", "", "<S t='0' d='2' r='-1'/><S t='5' d='9'/>", "0 2 4 5"),
    ("$Time$", "presentationTimeOffset='100'", "<S t='100' d='4' r='-1'/>", "100 104"),
    ("$Time$", "", "<S t='18446744073709551615' d='1'/>", "18446744073709551615"),
    ("$Number$", "", "<S d='1'/><S n='7' d='1' r='1'/>", "1 7 8"),
    ("$Number$", "startNumber='0' endNumber='1'", "<S d='1' r='5'/>", "0 1"),
    ("$Number$-$SubNumber$", "", "<S d='1' k='2'/><S d='1'/>", "1-1 1-2 2-1"),
  )

  template = "<SegmentTemplate media='seg-{media}.m4s' {attributes}>"
    + "<SegmentTimeline>{series}</SegmentTimeline></SegmentTemplate>"
  expect segments_in(video(template)) == labels.words().map(label => "v/seg-{label}.m4s")
}

test "a template inherits what it leaves out, and each period has its own length" {
  (first, second) = each(
    ("duration='PT4S'", ""),
    ("", "start='PT4S'"),
    ("start='PT1S' duration='P0Y0M0DT0H0M3.500S'", "duration='PT0H0M7.5S'"),
  )

  period = `<Period ¶><SegmentTemplate media="no-seg-$Number$.m4s" duration="4"/><AdaptationSet>`
    + `<Representation><SegmentTemplate media="§/seg-$Number$.m4s"/></Representation>`
    + `</AdaptationSet></Period>`
  periods =
    period.replace("¶", first).replace("§", "a") + period.replace("¶", second).replace("§", "b")
  expect segments_in("<MPD mediaPresentationDuration='PT12S'>{periods}</MPD>")
    == ["v/a/seg-1.m4s", "v/b/seg-1.m4s", "v/b/seg-2.m4s"]
}

test "a series that has no end yields its first thousand segments" {
  (mpd, ending) = each(
    ("type='dynamic'", "duration='4'>"),
    ("type='dynamic'", "><SegmentTimeline><S d='4' r='-1'/></SegmentTimeline>"),
    ("mediaPresentationDuration='PT8S'", ">"),
  )

  template = "<SegmentTemplate media='seg-$Number$.m4s' startNumber='5' {ending}</SegmentTemplate>"
  expect segments_in(video(template, mpd))
    == List.filled_by(1000, i => "v/seg-{i + 5}.m4s").sorted()
}

test "a manifest that yields too many URLs is refused, even if they name no more files" {
  set_time_limit(120s)
  template = "<SegmentTemplate media='{each("$Number$.m4s", "$Number$$Unknown$")}' duration='1'/>"
  expect found(video(template, "mediaPresentationDuration='P9999D'")) fails TooManyReferences {}
}

test "any text can be scanned as a DASH manifest" (text: Text, a: u64, b: u64) {
  attributes = "duration='{a}' timescale='{b}' presentationTimeOffset='{a}' endNumber='9'"
  _ = found(
    video("<BaseURL>{text}</BaseURL><SegmentTemplate {attributes} media='$Time%{b}d${text}'/>")
  )
  var finder = Finder("a.mpd", [])
  _ = find_in_dash(edit finder, "{text}<MPD><Period start='{text}'>{text}<![CDATA[{text}")
}
