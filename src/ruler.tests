// Measures a key's bars against its printed axis, and compares them with what the reader makes of
// the sentence above them. It shares no code with the program.
import ./paper { Line }
import ./reader { Sighting }
import ./student { Question }

// `cuts` are the years at which a bar starts, is cut and ends.
data Bar { label: Text, cuts: List<Int>, note: Text, is_thin: Bool = false }

data Ruler { today: F64, per_year: F64, first: Int, last: Int }

fn tick_year(label: Str) -> Int {
  if label == "today" { return 0 }
  label.replace("−", "-").to_int() else panic("{label} isn't a year")
}

fn Ruler.of(axis: Line) -> Ruler {
  expect axis.cells[0].text == "years from today"
  ticks = axis.cells[1..].map(cell => (tick_year(cell.text), cell.x()))
  ((first, left), (last, right)) = (ticks[0], ticks[ticks.size - 1])
  per_year = (right - left) / F64(last - first)
  ruler = Ruler { today: left - F64(first) * per_year, per_year, first, last }
  expect per_year > 0.0 and ticks.all(((year, x)) => ruler.year(x) == year)
  ruler
}

// Positions are printed to a tenth of a pixel, and an edge is the sum of two.
fn Ruler.year(self, x: F64) -> Int {
  year = ((x - @today) / @per_year).round().to_int() else panic("{x} is off the axis")
  expect (x - @today - F64(year) * @per_year).abs() < 0.2 and @first <= year <= @last
  year
}

fn Ruler.measure(self, line: Line) -> Bar {
  pieces = line.shapes.filter(shape => shape.tag == "rect")
  var cuts: List<Int> = [@year(pieces[0].x())]
  for piece in pieces {
    expect @year(piece.x()) == cuts.last()
    cuts.push(@year(piece.x() + piece.number("width")))
  }

  // A number inside a piece is its length.
  for cell in line.cells[1..line.cells.size - 1] {
    at = pieces.find_last_where(piece => piece.x() < cell.x()) else panic("{cell.text} is astray")
    expect cell.text == "{cuts[at + 1] - cuts[at]}"
  }

  // A line marks today, and another marks the bar's end. A thin bar also ends in a dot.
  end = cuts[cuts.size - 1]
  marked = line.shapes
    .filter(shape => shape.tag == "line" and shape.attribute("class") != "grid")
    .map(shape => (shape.attribute("class") == "today", @year(shape.number("x1"))))
  expect marked.has((true, 0)) and marked.has((end == 0, end))

  is_thin = pieces[0].number("height") < 5.0
  dots = line.shapes.filter(shape => shape.tag == "circle").map(dot => @year(dot.number("cx")))
  expect dots.size == (if is_thin { 1 } else { 0 }) and dots.all(dot => dot == end)
  Bar { label: line.cells[0].text, cuts, note: line.cells[line.cells.size - 1].text, is_thin }
}

fn life(names: [Text], ages: [Int], sighting: Sighting) -> Bar {
  Sighting { person, time } = sighting
  years = if time.abs() == 1 { "1 year" } else { "{time.abs()} years" }
  when = if time == 0 { "today" } else if time < 0 { "{years} ago" } else { "in {years}" }
  Bar {
    label: "{names[person]} {when}",
    cuts: [-ages[person], time],
    note: "{ages[person] + time}",
  }
}

fn Bar.length(self) -> Int { @cuts[@cuts.size - 1] - @cuts[0] }

fn Bar.cut_into(edit self, lengths: [Int], sum: Str) {
  expect lengths.sum() == @length()
  @cuts = List.filled_by(lengths.size + 1, count => @cuts[0] + lengths[..count].sum())
  @note += " = {sum}"
}

fn expected_bars(question: Question, ages: [Int], sentence: Str, top_label: Str) -> List<Bar> {
  names = question.names()
  gist = reader.gist_of(question.introduction, sentence, ages)
  var bars = gist.sightings.map(sighting => life(names, ages, sighting))

  // "Their ages" names the two in no order, so either may be drawn on top.
  if sentence.lower_ascii().contains("their ages") and bars[1].label == top_label { bars.reverse() }

  (first, second) = (bars[0].length(), bars[bars.size - 1].length())
  match gist.point {
    :plain => {}
    :first_is_times(n) => bars[0].cut_into(List.filled(n, second), "{n} × {second}")
    :second_is_times(n) => bars[1].cut_into(List.filled(n, first), "{n} × {first}")
    :first_is_older(n) if n > 0 => bars[0].cut_into([n, second], "{n} + {second}")
    :first_is_older(n) => bars[1].cut_into([-n, first], "{-n} + {first}")
    :sum(total) => bars[1].note += ", and {first} + {second} = {total}"
  }

  if gist.clock is some(clock) and not gist.sightings.has(clock) {
    bar = life(names, ages, clock)
    note = match gist.yardstick {
      some((1, other)) => "{bar.note} = {names[other]} today"
      some((factor, other)) => "{bar.note} = {factor} × {names[other]} today"
      none => if bar.length() == 0 { "born" } else { bar.note }
    }

    bars.push(Bar { ..bar, note, is_thin: true })
  }

  bars
}

fn is_bar(line: Line) -> Bool { line.shapes.any(shape => shape.tag == "rect") }

// Each person has one color, which nobody else has.
fn check_colors(lines: [Line], people: Int) {
  var pairs = Set<(Text, Text)>()
  for line in lines {
    for shape in line.shapes.filter(shape => shape.tag != "line") {
      pairs.add((line.cells[0].text.cut(' ').0, shape.attribute("fill")))
    }
  }

  expect pairs.size == people and Set.of(pairs.map(pair => pair.1)).size == people
}

// The lines are the axis, today's bars, and then each clue's sentence and its bars.
pub fn check(question: Question, lines: [Line]) {
  (names, ages) = (question.names(), question.solve())
  ruler = Ruler.of(lines[0])
  runs = lines[1..].chunks_by(is_bar).map(run => copy run)
  expect runs.size == 1 + 2 * question.clues.size
  expect runs[0].map(line => ruler.measure(line))
    == List.filled_by(ages.size, person => life(names, ages, Sighting { person, time: 0 }))

  for at, sentence in question.clues {
    expect runs[2 * at + 1].map(line => line.text()).join(" ") == "{at + 1}. {sentence}"
    drawn = runs[2 * at + 2].map(line => ruler.measure(line))
    expect drawn == expected_bars(question, ages, sentence, drawn[0].label)
  }

  check_colors(lines.filter(is_bar), names.size)
}
