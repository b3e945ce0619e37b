// Finds the files that a DASH manifest has a player fetch.
import ./address { Address, without_query }
import ./finder { Finder, max_references, TooManyReferences }
import ./mpd { Element, is_segment_info, read_mpd }
import ./paths { find_in_text }
import ./segments {
  differs_by_segment, filled_in, is_spelled_out, period_lengths, Segment, SegmentInfo,
}
import ./spans { Spans }
import ./urls { note_url, Place }

// A place that segments are fetched from, and the BaseURL that gave it.
data Base { address: Address, written_in: read Element? = none }

// What an element inherits from those around it. A player may choose any of the bases.
data Scope { bases: List<Base>, info: SegmentInfo = SegmentInfo {}, length: Duration? = none }

// A short manifest can yield any number of URLs, and they needn't have different names.
const max_urls = 5 * max_references

type Search { spans: Spans = Spans(), url_count: Int = 0 }

pub fn find_in_dash(edit finder: Finder, source: Str) -> Spans {
  var search = Search {}
  if read_mpd(source) is some(mpd) {
    var scope = search.scope_in(mpd, Scope { bases: [Base { address: finder.base }] })
    var periods = List<read Element>()
    for child in mpd.children {
      if child.tag.name == "period" { periods.push(child) }
    }

    for i, length in period_lengths(mpd, periods) {
      scope.length = length
      search.find_under(edit finder, periods[i], scope)
    }
  }

  search.spans.for_each_gap(source, gap => find_in_text(edit finder, gap))
  search.spans
}

fn Search.resolve(edit self, base: Base, url: Str) -> Address? {
  @url_count += 1
  if @url_count > max_urls { fail TooManyReferences {} }
  base.address.resolve(url)
}

fn Search.scope_in(edit self, element: Element, outer: Scope) -> Scope {
  var bases = List<Base>(), info = outer.info, has_base_url = false
  for child in element.children {
    if is_segment_info(child.tag.name) { info.levels.push(child) }
    if child.tag.name != "baseurl" or child.text.is_blank() { continue }

    has_base_url = true
    for base in outer.bases {
      address = @resolve(base, child.text) else continue
      bases.push(Base { address, written_in: child })
    }
  }

  Scope { bases: if has_base_url { bases } else { outer.bases }, info, length: outer.length }
}

fn Search.find_under(edit self, edit finder: Finder, element: Element, outer: Scope) {
  scope = @scope_in(element, outer)
  if element.tag.name == "representation" {
    for base in scope.bases { @find_in_representation(edit finder, element, scope, base) }
  }

  for child in element.children {
    if child.tag.name is "adaptationset" | "representation" {
      @find_under(edit finder, child, scope)
    }
  }
}

fn Search.find_in_representation(
  edit self,
  edit finder: Finder,
  representation: Element,
  scope: Scope,
  base: Base,
) {
  // A part that has no URL is a range of the file that the BaseURL names.
  var has_segment_urls = scope.info.with_attribute("media") is not none, has_range = false
  if scope.info.with_child("segmenturl") is some(list) {
    for segment in list.children {
      if segment.tag.name != "segmenturl" { continue }
      if @need(edit finder, base, segment, "media") {
        has_segment_urls = true
      } else {
        has_range = true
      }

      _ = @need(edit finder, base, segment, "index")
    }
  }

  for name in ["initialization", "representationindex", "bitstreamswitching"] {
    part = scope.info.with_child(name)?.child(name) else continue
    if not @need(edit finder, base, part, "sourceurl") { has_range = true }
  }

  if base.written_in is some(base_url) {
    if has_segment_urls and not has_range {
      finder.mention_at(base.address)
    } else {
      place = Place.element(base_url.start, base_url.written)
      note_url(edit finder, edit @spans, base_url.text, :fetched_at(base.address), place)
    }
  }

  for attribute in ["media", "index", "initialization", "bitstreamswitching"] {
    element = scope.info.with_attribute(attribute) else continue
    template = without_query(element.tag.get(attribute) else continue)
    if differs_by_segment(template) {
      scope.info.for_each_segment(scope.length, segment => {
        @mention(edit finder, base, filled_in(template, representation, segment))
      })
    } else if is_spelled_out(template) {
      @need_url(edit finder, base, template.replace("$$", "$"), element, attribute)
    } else {
      @mention(edit finder, base, filled_in(template, representation, Segment {}))
    }
  }
}

// Returns whether the element has that attribute.
fn Search.need(
  edit self,
  edit finder: Finder,
  base: Base,
  element: Element,
  attribute: Str,
) -> Bool {
  url = element.tag.get(attribute) else return false
  @need_url(edit finder, base, url, element, attribute)
  true
}

fn Search.need_url(
  edit self,
  edit finder: Finder,
  base: Base,
  url: Str,
  element: Element,
  attribute: Str,
) {
  address = @resolve(base, url) else return
  value = element.tag.get(attribute) else return
  place = Place.attribute(element.start, element.written, attribute)
  note_url(edit finder, edit @spans, value, :fetched_at(address), place)
}

// A template that can't be filled in still counts toward `max_urls`.
fn Search.mention(edit self, edit finder: Finder, base: Base, url: Text?) {
  finder.mention_at(@resolve(base, url else "") else return)
}
