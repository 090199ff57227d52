// Works out the bars that show why a clue is true. All lengths and times are in years.
import ./english
import ./families { Family }
import ./promises { times_of }
import ./statements { Ages, Mention, Person, Statement, Time, is_true, years_until }

// A life from birth until some time, where 0 is today. `pieces` are the lengths that it's cut into.
pub data Bar {
  person: Person,
  start: Int,
  end: Int,
  pieces: List<Int>,
  note: Text,
  sets_time: Bool = false,
}

// Whether the bar runs from the person's birth to this time.
spec fn spans(bar: Bar, person: Person, time: Time, ages: Ages) -> Bool {
  bar.person == person and bar.start == -ages[person] and bar.end == years_until(time, ages)
}

// Whether the bars begin with the clue's ages, in the order that it names them.
spec fn show_ages(bars: [Bar], clue: Statement, ages: Ages) -> Bool {
  match clue {
    :compare(left, _, right) => bars.size >= 2
      and spans(bars[0], left.person, left.time, ages)
      and spans(bars[1], right.person, right.time, ages)
    :total(first, second, time, _) =>
      bars.size >= 2 and spans(bars[0], first, time, ages) and spans(bars[1], second, time, ages)
    :aged(mention, _) => bars.size >= 1 and spans(bars[0], mention.person, mention.time, ages)
  }
}

// Whether the time is a "when", and the bar is the age that sets it.
spec fn shows_clock(bar: Bar, time: Time, ages: Ages) -> Bool {
  time is :when(_, clock, _) and spans(bar, clock, time, ages)
}

// Whether the bars after the clue's own ages are the thin ones, and each sets one of its times.
spec fn rest_set_times(bars: [Bar], clue: Statement, ages: Ages) -> Bool {
  (first, last) = times_of(clue)
  own = if clue is :aged(_, _) { 1 } else { 2 }
  every at, bar in bars {
    bar.sets_time == (at >= own)
      and (at < own or shows_clock(bar, first, ages) or shows_clock(bar, last, ages))
  }
}

spec fn is_copies_of(long: Bar, count: Int, short: Bar) -> Bool {
  long.pieces.size == count and every piece in long.pieces { piece == short.end - short.start }
}

spec fn is_ahead_of(long: Bar, years: Int, short: Bar) -> Bool {
  long.pieces.size == 2 and long.pieces[0] == years and long.pieces[1] == short.end - short.start
}

// Whether the longer bar is cut into copies of the shorter, or into the difference and one copy.
spec fn show_comparison(bars: [Bar], clue: Statement) -> Bool {
  :compare(_, relation, _) = clue else return true
  bars.size >= 2 and match relation {
    :times(factor) => is_copies_of(bars[0], factor, bars[1])
    :fraction(parts) => is_copies_of(bars[1], parts, bars[0])
    :older(gap) if gap > 0 => is_ahead_of(bars[0], gap, bars[1])
    :older(gap) => is_ahead_of(bars[1], -gap, bars[0])
  }
}

pub fn Bar.label(self, family: Family) -> Text {
  "{family.members[@person].name} {english.offset_phrase(@end)}"
}

fn whole_bar(family: Family, mention: Mention) -> Bar {
  age = mention.age(family.ages)
  Bar {
    person: mention.person,
    start: -family.ages[mention.person],
    end: mention.time.offset(family.ages),
    pieces: [age],
    note: "{age}",
  }
}

fn Bar.age(self) -> Int { @end - @start }

// Cuts the bar into copies of a shorter one.
fn Bar.show_multiple(edit self, factor: Int, unit: Int) {
  claim if factor != 1 { @pieces.sum() == factor * unit }

  if factor == 1 { return }
  @pieces = List.filled(factor, unit)
  @note += " = {factor} × {unit}"
}

// Cuts the bar into a head start and a shorter bar, which lines up with it if both end together.
fn Bar.show_excess(edit self, base: Int, excess: Int) {
  @pieces = [excess, base]
  @note += " = {excess} + {base}"
}

fn clock_bar(family: Family, clock: Mention) -> Bar {
  var bar = Bar { ..whole_bar(family, clock), sets_time: true }
  if clock.time is :when(_, _, :multiple(factor, other)) {
    bar.note += " = {if factor == 1 { "" } else { "{factor} × " }}{family.members[other].name} today"
  } else if bar.age() == 0 {
    bar.note = "born"
  }

  bar
}

pub fn for_today(family: Family) -> List<Bar> {
  claim result.size == family.members.size
  claim every person in 0..family.members.size { spans(result[person], person, :now, family.ages) }
  claim every bar in result { bar.pieces.sum() == bar.end - bar.start }

  List.filled_by(family.members.size, person => whole_bar(family, Mention { person, time: :now }))
}

// Returns a bar for each age in the clue, and then one for anyone else whose age sets a time.
pub fn for_clue(family: Family, clue: Statement) -> List<Bar> {
  claim show_ages(result, clue, family.ages)
  claim rest_set_times(result, clue, family.ages)
  claim every bar in result { bar.start == -family.ages[bar.person] }
  claim if is_true(clue, family.ages) { show_comparison(result, clue) }
  claim if is_true(clue, family.ages) {
    every bar in result { bar.pieces.sum() == bar.end - bar.start }
  }

  mentions = clue.mentions()
  var bars = mentions.map(mention => whole_bar(family, mention))
  ages = bars.map(bar => bar.age())
  match clue {
    :compare(_, :times(factor), _) => bars[0].show_multiple(factor, ages[1])
    :compare(_, :fraction(parts), _) => bars[1].show_multiple(parts, ages[0])
    :compare(_, :older(gap), _) if gap > 0 => bars[0].show_excess(ages[1], gap)
    :compare(_, :older(gap), _) => bars[1].show_excess(ages[0], -gap)
    :total(_, _, _, total) => bars[1].note += ", and {ages[0]} + {ages[1]} = {total}"
    :aged(_, _) => {}
  }

  var shown = copy mentions
  for mention in mentions {
    invariant if is_true(clue, family.ages) {
      every bar in bars { bar.pieces.sum() == bar.end - bar.start }
    }

    if mention.clock() is some(clock) and not shown.has(clock) {
      shown.push(clock)
      bars.push(clock_bar(family, clock))
    }
  }

  bars
}
