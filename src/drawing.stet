// The sizes, colors and text that all parts of the SVG share. Lengths are in CSS pixels.
import markup
import unicode/wrapping
import ./statements { Person }

pub const width = 682.0  // between a page's margins

// A strip across the page, drawn from (0, 0) downward.
pub data Block { height: F64 = 0.0, content: Html = "" }

// These are dark enough for white text.
const colors: List<Text> = ["#1f6fb2", "#c8551b", "#17836b", "#8e4a9e"]

pub fn color(person: Person) -> Str { colors[person] }

// Each case is a class in the stylesheet, which has to give it the same size.
pub table Style | size: F64 {
  title         | 24.0
  heading       | 16.0
  body          | 15.0
  caption       | 12.5
  math          | 14.0
  note          | 11.0
  inside        | 9.5
}

pub type Anchor = start | middle | end

pub const stylesheet: Html = """
  <style>
  @page \{ size: 794px 1123px; margin: 0 }
  text \{ font-family: Helvetica, Arial, "Liberation Sans", sans-serif; fill: #22262b }
  .title \{ font-size: 24px; font-family: Georgia, "Liberation Serif", serif; font-weight: bold }
  .heading \{ font-size: 16px; font-weight: bold }
  .body \{ font-size: 15px }
  .caption \{ font-size: 12.5px }
  .math \{ font-size: 14px; font-family: "Times New Roman", "Liberation Serif", serif }
  .note \{ font-size: 11px; fill: #565e68 }
  .inside \{ font-size: 9.5px; fill: #fff; font-weight: bold }
  .rule \{ stroke: #aeb5bd }
  .grid \{ stroke: #e3e7eb }
  .today \{ stroke: #22262b }
  .moment \{ stroke: #565e68; stroke-dasharray: 2 2 }
  </style>
  """

// Each case is a class in the stylesheet.
pub type Stroke = rule | grid | today | moment

pub fn px(length: F64) -> Text { length.to_fixed(1).trim_suffix(".0") }

// Estimates a little more than the width of the text in Helvetica.
pub fn text_width(text: Str, style: Style) -> F64 {
  var ems = 0.0
  for char in text.chars {
    ems += match char {
      'i' | 'j' | 'l' | 'I' | 'f' | 't' | ' ' | '.' | ',' | '’' => 0.28
      'r' | '(' | ')' => 0.34
      'm' | 'w' | 'M' | 'W' => 0.9
      'A'..='Z' => 0.73
      else => 0.57
    }
  }

  ems * style.size
}

pub fn Block.add(edit self, more: Html) { @content.add(more) }

// `y` is the baseline.
pub fn Block.marked_text(
  edit self,
  x: F64,
  y: F64,
  text: Html,
  style: Style,
  anchor: Anchor = :start,
) {
  @add(
    "<text x='{px(x)}' y='{px(y)}' class='{style.name}' text-anchor='{anchor.name}'>{text}</text>\n"
  )
}

pub fn Block.text(edit self, x: F64, y: F64, text: Str, style: Style, anchor: Anchor = :start) {
  @marked_text(x, y, "{text}", style, anchor)
}

pub fn Block.line(edit self, from: (F64, F64), to: (F64, F64), stroke: Stroke) {
  @add(
    "<line x1='{px(from.0)}' y1='{px(from.1)}' x2='{px(to.0)}' y2='{px(to.1)}' class='{stroke.name}'/>\n"
  )
}

// Adds wrapped text at the bottom. `marker` hangs in the indent of the first line.
pub fn Block.paragraph(edit self, text: Str, style: Style, indent: F64 = 0.0, marker: Str = "") {
  for at, line in wrapping.at_spaces(text, width - indent, part => text_width(part, style)) {
    @height += 1.45 * style.size
    baseline = @height - 0.35 * style.size
    if at == 0 and marker != "" { @text(indent - 6.0, baseline, marker, style, :end) }
    @text(indent, baseline, line, style)
  }
}

// Adds another block at the bottom.
pub fn Block.append(edit self, below: Block) {
  @add("<g transform='translate(0 {px(@height)})'>\n{below.content}</g>\n")
  @height += below.height
}

test "a long paragraph is wrapped, and text is escaped" {
  var block = Block {}
  block.paragraph("a < b ".repeat(30), :body)
  expect block.content.text().count("<text") == 2 and block.height == 43.5
  expect block.content.text().contains("a &lt; b")
}

test "the stylesheet gives each style the size that it's laid out at" {
  for style in Style.all {
    expect stylesheet.text().contains(".{style.name} \{ font-size: {px(style.size)}px")
  }
}
