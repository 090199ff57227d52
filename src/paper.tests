// Reads an SVG as it would look on paper: what's on each page, and where. It shares no code with
// the program, and panics at markup that it doesn't know.

// A shape or a piece of text. `top` is how far its groups have moved it down its page.
pub data Mark { tag: Text, attributes: Map<Text, Text>, text: Text, top: F64 }

pub fn Mark.attribute(self, name: Str) -> Str {
  @attributes.get(name) else panic("a {@tag} has no {name}")
}

pub fn Mark.number(self, name: Str) -> F64 { number_in(@attribute(name)) }

pub fn Mark.x(self) -> F64 { @number("x") }

pub fn Mark.y(self, name: Str = "y") -> F64 { @top + @number(name) }

// The pieces of text on one baseline, from left to right, and the shapes that are level with them.
pub data Line { cells: List<Mark>, shapes: List<Mark> }

pub fn Line.text(self) -> Text {
  @cells.map(cell => cell.text).filter(text => text != "").join(" ")
}

// A mark, apart from how far its groups have moved it. Its place inside its own group still counts.
pub data Look { tag: Text, text: Text, attributes: Map<Text, Text> }

// Returns all that's drawn on the line, to compare with a line that's elsewhere on a page.
pub fn Line.looks(self) -> List<Look> {
  (@cells + @shapes).map(mark => Look {
    tag: mark.tag,
    text: mark.text,
    attributes: mark.attributes,
  })
}

// `header` and `footer` are the text above and below the body.
pub data Page { header: Text, body: List<Line>, footer: Text }

const a4_height = 1123.0

fn number_in(text: Str) -> F64 { text.to_float() else panic("{text} isn't a number") }

fn between(text: Str, opening: Str, closing: Str) -> Str {
  (_, some(rest)) = text.cut_text(opening) else panic("no {opening} in {text}")
  rest.cut_text(closing).0
}

fn read_mark(source: Str, top: F64) -> Mark {
  pieces = source.split('<').list()
  (tag, some(rest)) = pieces[1].cut('>').0.cut(' ') else panic("can't read {source}")
  if tag is not "text" | "line" | "rect" | "circle" { panic("can't read {source}") }

  var attributes = Map<Text, Text>(), text = ""
  parts = rest.split('\'').list()
  for at in 1..parts.size by 2 {
    attributes[parts[at - 1].trim().trim_suffix("=")] = parts[at]
  }

  for piece in pieces[1..] { text.add(piece.cut('>').1 else panic("can't read {source}")) }
  Mark { tag, attributes, text: text.trim(), top }
}

fn pixels(length: Str) -> F64 {
  if length.strip_suffix("mm") is some(mm) { return number_in(mm) * 96.0 / 25.4 }
  number_in(length.trim_suffix("px"))
}

// A browser cuts the picture into sheets, and may round their height to a whole pixel. Unless
// that's exactly a page's height, each page is printed further out of place than the one before.
fn check_sheets(svg: Str, count: Int) {
  size = between(svg, "@page \{ size: ", ";").replace("A4", "210mm 297mm")
  [width, height] = size.words().map(pixels) else panic("{size} isn't a paper size")
  expect width.round() == pixels("210mm").round() and height.round() == pixels("297mm").round()
  expect height == a4_height

  root = between(svg, "<svg ", ">")
  expect between(root, `viewBox="`, `"`) == "0 0 {width} {F64(count) * height}"
  expect pixels(between(root, `width="`, `"`)) == width
  expect pixels(between(root, `height="`, `"`)) == F64(count) * height
}

// Also checks that each page is an A4 sheet further down, and that the picture shows them all.
fn marks_by_page(svg: Str) -> List<List<Mark>> {
  var pages = List<List<Mark>>(), tops = List<F64>()
  for source in between(svg, `fill="#fff"/>`, "</svg>\n</svg>").trim().lines() {
    if source.starts_with("<svg ") {
      expect tops.is_empty()

      // slow/browser.py has found that a long sheet prints quickly if its pages begin like this.
      top = F64(pages.size) * a4_height
      expect source
        == "<svg class='page' role='group' y='{top}' width='794' height='1123' viewBox='-56 0 794 1123'>"
      pages.push([])
      tops.push(0.0)
    } else if source.starts_with("<g ") {
      tops.push(number_in(between(source, "translate(0 ", ")")))
    } else if source is "</g>" | "</svg>" {
      _ = tops.pop()
      expect tops.is_empty() == (source == "</svg>")
    } else {
      pages[pages.size - 1].push(read_mark(source, tops.sum()))
    }
  }

  check_sheets(svg, pages.size)
  pages
}

// Whether the shape passes through the letters on this baseline.
fn is_level(shape: Mark, baseline: F64) -> Bool {
  (top, bottom) = match shape.tag {
    "rect" => (shape.y(), shape.y() + shape.number("height"))
    "circle" => (shape.y("cy") - shape.number("r"), shape.y("cy") + shape.number("r"))
    else => (shape.y("y1"), shape.y("y2"))
  }

  top <= baseline - 4.0 <= bottom
}

// Goes by position, and not by the order in the file. No line may be printed over another.
fn lines_of(marks: [Mark]) -> List<Line> {
  var lines = List<Line>(), baseline = 0.0
  for mark in marks.filter(mark => mark.tag == "text").sorted_by(mark => mark.y()) {
    if mark.y() > baseline + 1.0 {
      expect mark.y() >= baseline + 12.0
      baseline = mark.y()
      shapes = marks.filter(shape => shape.tag != "text" and is_level(shape, baseline))
      lines.push(Line { cells: [], shapes })
    }

    expect 0.0 <= mark.x() <= 682.0 and mark.y() < a4_height - 30.0
    lines[lines.size - 1].cells.push(mark)
  }

  for edit line in lines { line.cells.sort_by(cell => cell.x()) }
  lines
}

pub fn pages_of(svg: Str) -> List<Page> {
  marks_by_page(svg).map(marks => {
    lines = lines_of(marks)
    Page {
      header: "{lines[0].text()} {lines[1].text()}",
      body: copy lines[2..lines.size - 1],
      footer: lines[lines.size - 1].text(),
    }
  })
}
