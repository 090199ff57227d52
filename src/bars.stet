// Works out the bars that show why a clue is true. All lengths and times are in years.
import ./english
import ./families { Family }
import ./statements { Mention, Person, Statement }

// A life from birth until some time, where 0 is today. `pieces` are the lengths that it's cut into.
pub data Bar {
  person: Person,
  start: Int,
  end: Int,
  pieces: List<Int>,
  note: Text,
  sets_time: Bool = false,
}

pub fn Bar.label(self, family: Family) -> Text {
  "{family.members[@person].name} {english.offset_phrase(@end)}"
}

fn whole_bar(family: Family, mention: Mention) -> Bar {
  age = mention.age(family.ages)
  Bar {
    person: mention.person,
    start: -family.ages[mention.person],
    end: mention.time.offset(family.ages),
    pieces: [age],
    note: "{age}",
  }
}

fn Bar.age(self) -> Int { @end - @start }

// Cuts the bar into copies of a shorter one.
fn Bar.show_multiple(edit self, factor: Int, unit: Int) {
  if factor == 1 { return }
  @pieces = List.filled(factor, unit)
  @note += " = {factor} × {unit}"
}

// Cuts the bar into a head start and a shorter bar, which lines up with it if both end together.
fn Bar.show_excess(edit self, base: Int, excess: Int) {
  @pieces = [excess, base]
  @note += " = {excess} + {base}"
}

fn clock_bar(family: Family, clock: Mention) -> Bar {
  var bar = Bar { ..whole_bar(family, clock), sets_time: true }
  if clock.time is :when(_, _, :multiple(factor, other)) {
    bar.note += " = {if factor == 1 { "" } else { "{factor} × " }}{family.members[other].name} today"
  } else if bar.age() == 0 {
    bar.note = "born"
  }

  bar
}

pub fn for_today(family: Family) -> List<Bar> {
  List.filled_by(family.members.size, person => whole_bar(family, Mention { person, time: :now }))
}

// Returns a bar for each age in the clue, and then one for anyone else whose age sets a time.
pub fn for_clue(family: Family, clue: Statement) -> List<Bar> {
  mentions = clue.mentions()
  var bars = mentions.map(mention => whole_bar(family, mention))
  ages = bars.map(bar => bar.age())
  match clue {
    :compare(_, :times(factor), _) => bars[0].show_multiple(factor, ages[1])
    :compare(_, :fraction(parts), _) => bars[1].show_multiple(parts, ages[0])
    :compare(_, :older(gap), _) if gap > 0 => bars[0].show_excess(ages[1], gap)
    :compare(_, :older(gap), _) => bars[1].show_excess(ages[0], -gap)
    :total(_, _, _, total) => bars[1].note += ", and {ages[0]} + {ages[1]} = {total}"
    :aged(_, _) => {}
  }

  var shown = copy mentions
  for mention in mentions {
    if mention.clock() is some(clock) and not shown.has(clock) {
      shown.push(clock)
      bars.push(clock_bar(family, clock))
    }
  }

  bars
}
