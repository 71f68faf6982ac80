// Reads XML 1.0 with namespaces. The root's children are read one at a time, so a long feed is
// never held as one tree. A DOCTYPE is refused, so no entity can expand or name another file.
import scan

pub data Malformed { line: Int, message: Text }
pub data Attribute { name: Str, value: Text }

pub data Element {
  namespace: Frozen<Text>,
  name: Str,  // It has no prefix.
  line: Int,
  attributes: List<Attribute>,
  untrimmed: Text = "",  // All the text that's directly inside.
  position: Size = 0,    // How much of its parent's untrimmed text comes before it.
  children: List<Element> = [],
}

// The text that's directly inside, without the white space at its ends.
pub fn Element.text(self) -> Str { @untrimmed.trim() }

// The same, but none if there's an element inside, since the text would then be only a part.
pub fn Element.plain_text(self) -> Str? {
  if @children.is_empty() { @text() } else { none }
}

// Like `text`, but with the text of the elements inside it too, all in order.
pub fn Element.all_text(self) -> Text {
  var text = ""
  @add_text_to(edit text)
  text.trim()
}

fn Element.add_text_to(self, edit text: Text) {
  var done: Size = 0
  for child in @children {
    text.add(@untrimmed[done..child.position])
    child.add_text_to(edit text)
    done = child.position
  }

  text.add(@untrimmed[done..])
}

// Looks an attribute up by its name as it's written, such as "href" or "xml:base".
pub fn Element.attribute(self, name: Str) -> Str? {
  found = try @attributes.first_where(attribute => attribute.name == name)
  found.value
}

// Whether its text, or that of any element inside it, spells out a start tag with this name.
pub fn Element.has_tag_as_text(self, name: Str) -> Bool {
  spells_start_tag(@text(), name) or @children.any(child => child.has_tag_as_text(name))
}

fn spells_start_tag(text: Str, name: Str) -> Bool {
  tags = text.cut('<').1 else return false
  tags.split('<').any(tag => {
    end = tag.find_in(name_ends) else return false
    (before, after) = tag[..end].cut(':')
    (after else before) == name and (spaces.has(tag[end]) or tag[end] is '>' | '/')
  })
}

// How many elements have this name, among this one and all that are inside it.
pub spec fn Element.count_named(self, name: Str) -> Int {
  claim result >= 0

  Int(@name == name) + @children.sum(child => child.count_named(name))
}

// How many start tags with this name have been read, during the call that a claim is about.
pub spec fn tags_read(name: Str) -> Int {
  Reader.start_tag.calls.count(call => call.result is some(tag) and tag.name == name)
}

type Binding { prefix: Str, namespace: Frozen<Text> }

// An element whose end tag hasn't been read yet.
type OpenTag { written_name: Str, outer_bindings: Size }

pub type Reader {
  input: scan.Scanner,
  bindings: List<Binding>,
  open: List<OpenTag> = [],
  line: Int = 1,  // The line that the offset `counted_to` is on.
  counted_to: Size = 0,
}

const spaces = ascii_set(" \t\r\n")
const name_ends = ascii_set(" \t\r\n<>/=\"'&!?;")
const markup_starts = ascii_set("<&")

// Converts a file's bytes to text whose lines end in LF. It reads UTF-8, and ISO-8859-1 if the file
// declares that.
pub fn decode(take bytes: List<u8>) -> Text {
  if bytes.starts_with([0xff, 0xfe]) or bytes.starts_with([0xfe, 0xff]) {
    fail Malformed { line: 1, message: "UTF-16 isn't supported, so save the file as UTF-8" }
  }

  normalize_line_endings(edit bytes)
  if bytes.find_where(byte => byte < ' ' and not spaces.has(byte)) is some(at) {
    line = bytes[..at].count(byte => byte == '\n') + 1
    fail Malformed { line, message: "it has a control character (is it still zipped?)" }
  }

  if declares_latin1(bytes) { return Text.from_latin1(bytes) }

  bytes.into_text() else fail Malformed { line: 1, message: "it isn't UTF-8" }
}

// XML reads CR LF and a lone CR as one LF. This works in place, since a file may be gigabytes long.
fn normalize_line_endings(edit bytes: List<u8>) {
  first = bytes.find('\r') else return
  var kept = first, follows_cr = false
  for at in first..bytes.size {
    byte = bytes[at]
    if not (follows_cr and byte == '\n') {
      bytes[kept] = if byte == '\r' { '\n' } else { byte }
      kept += 1
    }

    follows_cr = byte == '\r'
  }

  bytes.truncate(kept)
}

// The quotes are matched too, since ISO-8859-15 and others begin with the same name.
fn declares_latin1(bytes: [u8]) -> Bool {
  if not bytes.starts_with("<?xml") { return false }
  declaration = bytes.cut('>').0.lower_ascii()
  declaration.contains(`"iso-8859-1"`) or declaration.contains("'iso-8859-1'")
}

pub fn Reader.new(text: Str) -> Reader {
  Reader {
    input: scan.new(text.trim_prefix("\u{feff}")),
    bindings: [
      Binding { prefix: "", namespace: Frozen.of("") },
      Binding { prefix: "xml", namespace: Frozen.of("http://www.w3.org/XML/1998/namespace") },
    ],
  }
}

// Returns the root element without its contents. Call it first, and then `next_child`.
pub fn Reader.root(edit self) -> Element {
  @skip_outside_root()
  if @input.rest.starts_with("<!DOCTYPE") { fail @error("a DOCTYPE isn't supported") }
  if not @input.rest.starts_with("<") { fail @error("expected an element") }
  @start_tag()
}

// Returns the root's next child, or none once the whole document has been read.
pub fn Reader.next_child(edit self) -> Element? {
  // Each start tag that's read becomes one element, and none of the text is left unread.
  claim if succeeds {
    match result {
      some(child) => every name: Text { child.count_named(name) == tags_read(name) }
      none => Reader.start_tag never called and @input.is_at_end()
    }
  }

  var ignored = ""
  if not @open.is_empty() and @advance_to_child(edit ignored) {
    return @element() catch TooDeep(_) { fail @error("elements are nested too deeply") }
  }

  @skip_outside_root()
  if not @input.is_at_end() { fail @error("there's more after the root element") }
  none
}

fn Reader.element(edit self) -> Element {
  max_depth 1000  // ESPI needs fewer than ten levels. This only keeps the stack from overflowing.
  claim if succeeds {
    every name: Text { result.count_named(name) == tags_read(name) }
  }

  depth = @open.size
  var element = @start_tag(), text = ""
  if @open.size > depth {
    while @advance_to_child(edit text) {
      var child = @element()
      child.position = text.size
      element.children.push(child)
    }
  }

  element.untrimmed = text
  element
}

// Collects text up to the next start tag and returns true, or through the open element's end tag
// and returns false.
fn Reader.advance_to_child(edit self, edit text: Text) -> Bool {
  loop {
    text.add(@input.eat_until_one_of(markup_starts))
    if @input.is_at_end() {
      fail @error("the file ends inside an element (is it cut short?)")
    }

    if @input.eat("&") {
      text.push_char(@reference())
    } else if @input.eat("</") {
      @end_tag()
      return false
    } else if @input.eat("<![CDATA[") {
      text.add(@read_through("]]>"))
    } else if not @skip_comment() {
      return true
    }
  }
}

fn Reader.start_tag(edit self) -> Element {
  claim if succeeds { result.children.is_empty() }

  line = @current_line()
  @require_text("<")
  written_name = @name()
  outer_bindings = @bindings.size
  attributes = @attributes()
  (namespace, name) = @resolve(written_name)

  if @input.eat("/>") {
    @bindings.truncate(outer_bindings)
  } else {
    @require_text(">")
    @open.push(OpenTag { written_name, outer_bindings })
  }

  Element { namespace, name, line, attributes }
}

fn Reader.end_tag(edit self) {
  tag = @open.pop() else panic("end tags are only read inside an element")
  if @name() != tag.written_name { fail @error("expected </{tag.written_name}>") }
  @input.skip_while(spaces)
  @require_text(">")
  @bindings.truncate(tag.outer_bindings)
}

// Reads a tag's attributes, and binds the namespaces that they declare.
fn Reader.attributes(edit self) -> List<Attribute> {
  var attributes = List<Attribute>(), seen = Set<Text>()
  loop {
    @input.skip_while(spaces)
    if @input.peek_byte() is none | some('>' | '/') { return attributes }

    name = @name()
    if seen.has(name) { fail @error("the attribute {name} is given twice") }
    seen.add(name)
    @input.skip_while(spaces)
    @require_text("=")
    @input.skip_while(spaces)
    value = @quoted()

    if name == "xmlns" {
      @bindings.push(Binding { prefix: "", namespace: Frozen.of(value) })
    } else if name.strip_prefix("xmlns:") is some(prefix) {
      @bindings.push(Binding { prefix, namespace: Frozen.of(value) })
    } else {
      attributes.push(Attribute { name, value })
    }
  }
}

fn Reader.quoted(edit self) -> Text {
  quote = @input.next() else ' '
  if quote is not '"' | '\'' { fail @error("expected a value in quotes") }

  var value = ""
  loop {
    match @input.next() {
      none | some('<') => fail @error("a quote isn't closed")
      some('&') => value.push_char(@reference())
      some(next) if next == quote => return value
      some(next) => value.push_char(next)
    }
  }
}

// Reads what follows an ampersand.
fn Reader.reference(edit self) -> Char {
  name = @input.eat_until_one_of(name_ends)
  if not @input.eat(";") { fail @error("an & has to be written as &amp;") }

  match name {
    "amp" => '&'
    "lt" => '<'
    "gt" => '>'
    "quot" => '"'
    "apos" => '\''
    else => numbered_character(name) else fail @error("&{name}; isn't a character that XML allows")
  }
}

fn numbered_character(name: Str) -> Char? {
  number = try name.strip_prefix("#")
  code = try if number.strip_prefix("x") is some(hex) {
    hex.parse_digits(16)
  } else {
    number.parse_digits(10)
  }

  if code < 0x20 and code is not 0x9 | 0xa | 0xd { return none }
  Char.of(try u32.of(code))
}

// Splits a name such as espi:value into its namespace and the rest.
fn Reader.resolve(edit self, written_name: Str) -> (Frozen<Text>, Str) {
  (prefix, name) = match written_name.cut(':') {
    (before, some(after)) => (before, after)
    (_, none) => ("", written_name)
  }

  at = @bindings.find_last_where(binding => binding.prefix == prefix)
    else fail @error("the prefix {prefix} isn't declared")
  (@bindings[at].namespace, name)
}

fn Reader.name(edit self) -> Str {
  name = @input.eat_until_one_of(name_ends)
  if name.is_empty() { fail @error("expected a name") }
  name
}

fn Reader.skip_outside_root(edit self) {
  @input.skip_while(spaces)
  while @skip_comment() { @input.skip_while(spaces) }
}

// Skips a comment or a processing instruction, if one comes next.
fn Reader.skip_comment(edit self) -> Bool {
  end = if @input.eat("<!--") { "-->" } else if @input.eat("<?") { "?>" } else { return false }
  _ = @read_through(end)
  true
}

fn Reader.read_through(edit self, end: Str) -> Str {
  text = @input.eat_until_text(end)
  @require_text(end)
  text
}

fn Reader.require_text(edit self, text: Str) {
  if not @input.eat(text) { fail @error("expected {text}") }
}

fn Reader.current_line(edit self) -> Int {
  @line += @input.text_since(@counted_to).bytes.count(byte => byte == '\n')
  @counted_to = @input.offset()
  @line
}

fn Reader.error(edit self, take message: Text) -> Malformed {
  Malformed { line: @current_line(), message }
}
