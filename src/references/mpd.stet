// Reads the elements of a DASH manifest that say where its files are. It uses the tokenizer for
// HTML, which says where each tag is, and makes what it can of a file that isn't well formed.
import html { Tag, Token }
import ./finder { max_references, TooManyReferences }

// Names are in lower case, with no prefix. `written` is its start tag, or all of a BaseURL, and
// `start` is where that is in the file.
pub data Element {
  tag: Tag,
  start: Int,
  written: Str,
  text: Text = "",
  children: List<Element> = [],
}

pub fn Element.child(self, name: Str) -> read Element? {
  @children.first_where(child => child.tag.name == name)
}

pub fn Element.number(self, attribute: Str) -> u64? { (try @tag.get(attribute)).trim().to_u64() }

pub fn is_segment_info(name: Str) -> Bool {
  name is "segmentbase" | "segmentlist" | "segmenttemplate"
}

fn is_read(parent: Str, tag: Tag) -> Bool {
  match (parent, tag.name[..]) {
    ("", "mpd") | ("mpd", "period" | "baseurl") | ("period", "adaptationset") => true
    ("adaptationset", "representation") | ("segmenttimeline", "s") => true
    ("period" | "adaptationset" | "representation", name) =>
      name == "baseurl" or is_segment_info(name)
    ("segmentlist", "segmenturl") => tag.get("media") is not none or tag.get("index") is not none
    (_, "initialization" | "representationindex" | "bitstreamswitching" | "segmenttimeline") =>
      is_segment_info(parent)
    else => false
  }
}

// Nearly every element names a file, so this leaves room for as many as any file may name.
const max_elements = max_references + 50_000

type Reader { source: Str, position: Int = 0, element_count: Int = 0 }

// Returns the MPD element, if there is one.
pub fn read_mpd(source: Str) -> Element? {
  var reader = Reader { source }
  var document = Element { tag: Tag { name: "" }, start: 0, written: "" }
  reader.read_into(edit document)
  document.children.pop()
}

// Each token gets a new tokenizer, which would otherwise take all that follows `<Title/>` as text.
fn Reader.next(edit self) -> Token? {
  rest = @source[@position..]
  if rest.strip_prefix("<![CDATA[") is some(section) {
    (text, after) = section.cut_text("]]>")
    @position = @source.size - (after else "").size
    return :text(text)
  }

  var tokenizer = html.tokenizer(rest)
  token = try tokenizer.next()
  @position += tokenizer.position
  token
}

// Reads through the parent's end tag.
// allow(may-not-terminate): `is_read` lets no element hold one of its own kind.
fn Reader.read_into(edit self, edit parent: Element) {
  var skipped_depth = 0
  loop {
    start = @position
    match take (@next() else return) {
      :start(written) => {
        name = written.name.cut(':').1 else written.name
        tag = Tag { ..written, name }
        if skipped_depth == 0 and is_read(parent.tag.name, tag) {
          parent.children.push(@read_element(tag, start))
        } else if not tag.is_self_closing {
          skipped_depth += 1
        }
      }
      :end(_) => if skipped_depth == 0 { return } else { skipped_depth -= 1 }
      :text(text) => if parent.tag.name == "baseurl" { parent.text.add(text) }
      :comment(_) => {}
    }
  }
}

fn Reader.read_element(edit self, take tag: Tag, start: Int) -> Element {
  @element_count += 1
  if @element_count > max_elements { fail TooManyReferences {} }

  var element = Element { tag, start, written: @source[start..@position] }
  if not element.tag.is_self_closing { @read_into(edit element) }
  if element.tag.name == "baseurl" { element.written = @source[start..@position] }
  element
}
