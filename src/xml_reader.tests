fn outline(element: Element) -> Text {
  namespace = if element.namespace.is_empty() { "" } else { "{element.namespace[..]}|" }
  attributes = element.attributes.map(attribute => " {attribute.name}={attribute.value}").join("")
  "({namespace}{element.name}{attributes}:{element.text()}{element.children.map(outline).join("")})"
}

// Outlines the root's children.
fn read(text: Str) -> Text {
  var reader = Reader.new(text), outlines = ""
  _ = reader.root()
  while reader.next_child() is some(child) { outlines.add(outline(child)) }
  outlines
}

fn problem(text: Str) -> Text {
  read(text) catch malformed { "{malformed.line}: {malformed.message}" }
}

test "elements, attributes and text are read" {
  expect read(`<r><a x="1>" y = '"'> hi <b/></a ><c/></r>`) == `(a x=1> y=":hi(b:))(c:)`
  expect read("\u{feff}<?xml version='1.0'?>\n<!-- <x> --><r/>\n<!-- end -->\n") == ""
}

test "text is joined across comments, references and CDATA" {
  expect read("<r><a>1<!-- 9 -->2<![CDATA[<&>]]>&#51;&#x34;<?pi 9?></a></r>") == "(a:12<&>34)"
  expect read("<r><a x='&amp;&lt;&gt;&quot;&apos;é'/></r>") == `(a x=&<>"'é:)`
}

test "a namespace lasts until its element ends" {
  expect read(
    "<r xmlns='A' xmlns:p='B'><a xmlns='C'><p:b/><c/></a><p:d xmlns:p='D'/><p:e/><f/></r>"
  ) == "(C|a:(B|b:)(C|c:))(D|d:)(B|e:)(A|f:)"
}

test "malformed XML is refused, with its line" {
  expect problem("") == "1: expected an element"
  expect problem("<r>\n<a>\n</b></r>") == "3: expected </a>"
  expect problem("<r>\n<a>12") == "2: the file ends inside an element (is it cut short?)"
  expect problem("<r/><r/>") == "1: there's more after the root element"
  expect problem("<r><p:a/></r>") == "1: the prefix p isn't declared"
  expect problem("<r x='1' x='2'/>") == "1: the attribute x is given twice"
  expect problem("<r x=1/>") == "1: expected a value in quotes"
  expect problem("<r x='1/>") == "1: a quote isn't closed"
  expect problem("<r>PG&E </r>") == "1: an & has to be written as &amp;"
  expect problem("<r>&#27;</r>") == "1: &#27; isn't a character that XML allows"
  expect problem("<r>&#xD800;</r>") == "1: &#xD800; isn't a character that XML allows"
  expect problem("<r><!-- </r>") == "1: expected -->"
  expect problem("<!DOCTYPE r [<!ENTITY a 'b'>]><r/>") == "1: a DOCTYPE isn't supported"
  expect problem("<a>".repeat(5000)) == "1: elements are nested too deeply"
}

test "a document that's cut short anywhere is refused" {
  whole = "<r xmlns:p='B'><p:a x='&amp;'>1<![CDATA[2]]><!-- c --></p:a><b/></r>"
  expect read(whole[..each(0..whole.size)]) fails Malformed { .. }
}

test "bytes are read as UTF-8, or as Latin-1 if the file says so" {
  declaration = "<?xml version='1.0' encoding='ISO-8859-1'?>"
  expect decode("é".bytes) == "é"
  expect decode(concat([declaration, [0xe9]])) == "{declaration}é"
  expect decode([0xe9]) fails Malformed { message: "it isn't UTF-8", .. }
  expect decode([0xff, 0xfe, '<', 0]) fails Malformed { line: 1, .. }
  expect decode(['\n', 3]) fails Malformed { line: 2, .. }
}

test "CR LF and a lone CR are each one LF, but a CR that's given by its number stays" {
  expect decode("\ra\r\nb\r\r\n\n\rc\r".bytes) == "\na\nb\n\n\n\nc\n"
  expect read(decode("<r><a>1&#13;\n2</a></r>".bytes)) == "(a:1\r\n2)"
}

test "ISO-8859-15 isn't read as Latin-1" {
  euro_sign = concat(["<?xml version='1.0' encoding='ISO-8859-15'?>", [0xa4]])
  expect decode(euro_sign) fails Malformed { message: "it isn't UTF-8", .. }
}

test "of all the parts of ISO 8859, only the first is read as Latin-1" {
  (part, standard, quote) = (each(1..=16), each("ISO-8859", "iso-8859"), each("'", "\""))
  declaration = "<?xml version='1.0' encoding = {quote}{standard}-{part}{quote} ?>"
  expect decode(declaration.bytes) == declaration

  accented = concat([declaration, [0xe9]])
  if part == 1 {
    expect decode(accented) == "{declaration}é"
  } else {
    expect decode(accented) fails Malformed { .. }
  }
}
