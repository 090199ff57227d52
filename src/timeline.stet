// Draws a riddle's bars along one axis of time: today's ages first, and then each clue's.
import ./bars { Bar }
import ./drawing { Block, px }
import ./english
import ./families { Family }
import ./riddles { Riddle }

pub const legend = "Each bar starts at a birth. A thin bar is the age that sets a clue’s time."

// Labels go to the left of the plot, and sums to the right.
const plot_left = 150.0
const plot_right = 550.0
const row_height = 16.0

// The years at the two ends of the plot, and between its ticks.
data Axis { first: Int, last: Int, step: Int } where first < last, step > 0

fn Axis.around(all: [Bar]) -> Axis {
  var first = -1, last = 1
  for bar in all { (first, last) = (min(first, bar.start), max(last, bar.end)) }
  step = if last - first <= 50 { 5 } else if last - first <= 110 { 10 } else { 20 }
  Axis { first: -(-first).round_up(step), last: last.round_up(step), step }
}

fn Axis.x(self, year: Int) -> F64 {
  plot_left + (plot_right - plot_left) * F64(year - @first) / F64(@last - @first)
}

fn axis_block(axis: Axis) -> Block {
  var block = Block { height: 24.0 }
  block.text(plot_left - 16.0, 16.0, "years from today", :note, :end)
  block.line((plot_left, 24.0), (plot_right, 24.0), :rule)
  for year in axis.first..=axis.last by axis.step {
    x = axis.x(year)
    label = if year < 0 { "−{-year}" } else if year == 0 { "today" } else { "+{year}" }
    block.text(x, 16.0, label, :note, :middle)
    block.line((x, 20.0), (x, 24.0), :rule)
  }

  block
}

fn draw_bar(edit block: Block, axis: Axis, bar: Bar, middle: F64) {
  color = drawing.color(bar.person)
  if bar.sets_time {
    (start, end) = (axis.x(bar.start), axis.x(bar.end))
    block.add(
      "<rect x='{px(start)}' y='{px(middle - 1.5)}' width='{px(end - start)}' height='3' fill='{color}'/>\n"
    )
    block.add("<circle cx='{px(end)}' cy='{px(middle)}' r='4' fill='{color}'/>\n")
    return
  }

  var year = bar.start
  for piece in bar.pieces {
    (start, end) = (axis.x(year), axis.x(year + piece))
    block.add(
      "<rect x='{px(start)}' y='{px(middle - 6.5)}' width='{px(end - start)}' height='13' rx='2' fill='{color}' stroke='#fff'/>\n"
    )
    if drawing.text_width("{piece}", :inside) + 2.0 <= end - start {
      block.text((start + end) / 2.0, middle + 3.4, "{piece}", :inside, :middle)
    }

    year += piece
  }
}

fn band(family: Family, axis: Axis, rows: [Bar]) -> Block {
  var block = Block { height: row_height * F64(rows.size) + 4.0 }
  for year in axis.first..=axis.last by axis.step {
    block.line(
      (axis.x(year), 0.0),
      (axis.x(year), block.height),
      if year == 0 { :today } else { :grid },
    )
  }

  for year in Set.of(rows.map(bar => bar.end)) {
    if year != 0 {
      block.line((axis.x(year), 0.0), (axis.x(year), block.height), :moment)
    }
  }

  for at, bar in rows {
    middle = 2.0 + row_height * (F64(at) + 0.5)
    block.text(plot_left - 16.0, middle + 4.0, bar.label(family), :note, :end)
    draw_bar(edit block, axis, bar, middle)
    block.text(plot_right + 10.0, middle + 4.0, bar.note, :note)
  }

  block
}

pub fn draw(riddle: Riddle) -> Block {
  family = riddle.family
  today = bars.for_today(family)
  by_clue = riddle.clues.map(clue => bars.for_clue(family, clue))
  axis = Axis.around(today + by_clue.join([]))

  var block = axis_block(axis)
  block.append(band(family, axis, today))
  for at, clue in riddle.clues {
    block.height += 3.0
    block.paragraph(english.sentence(family, clue), :caption, 20.0, "{at + 1}.")
    block.append(band(family, axis, by_clue[at]))
  }

  block
}

test "the axis covers every bar, and ends on ticks" {
  bar = Bar { person: 0, start: -42, end: 11, pieces: [53], note: "" }
  axis = Axis.around([bar])
  expect axis == Axis { first: -50, last: 20, step: 10 }
  expect axis.x(-50) == plot_left and axis.x(20) == plot_right
}
