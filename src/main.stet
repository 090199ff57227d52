import cli
import io
import ./follow_ups { YearsAgo }
import ./key_rows { Method }
import ./maker { Level }
import ./plain_text
import ./svg_sheet
import ./worksheets { Count, Part, Recipe }

type Format = svg | text

// Makes a worksheet of family age riddles, with a key.
data Options {
  count: Count = 6,               // how many riddles to make
  level: Level?,                  // how hard they are; without this, they get harder as they go
  seed: u64?,                     // the same seed makes the same riddles; without this, they're new
  ago: YearsAgo?,                 // also ask how old they were N years ago, from 1 to 10
  part: Part = :both,             // what to include
  method: Method = :elimination,  // how the key solves the equations
  format: Format = :svg,          // only the SVG has the bars
  out: cli.File?,                 // where to save it; without this, it's printed
}
  where not ends_in(out, ".pdf"),
    "--out can't make a PDF, so save an SVG and print it from a browser",
    format == :text or not ends_in(out, ".txt"), "--out ends in .txt, so give --format text",
    format == :svg or not ends_in(out, ".svg"), "--out ends in .svg, so give --format svg"

fn ends_in(out: cli.File?, ending: Str) -> Bool {
  out is some(file) and file.text().lower_ascii().ends_with(ending)
}

Options is cli.Cli {
  count as "-n --count",
  level as "-l --level",
  seed as "-s --seed",
  ago as "--ago N",
  part as "--part",
  method as "-m --method",
  format as "-f --format",
  out as "-o --out"
}

// A fresh seed is short enough to type in again from the foot of a page.
const fresh_seeds = 1_000_000_000

fn main() -> u8 {
  options = cli.read<Options>("ages") catch e { return cli.report(e) }
  seed = options.seed else u64(Random.below(fresh_seeds))
  recipe = Recipe { seed, count: options.count, level: options.level, ago: options.ago }
  sheet = worksheets.make(recipe)
  output = match options.format {
    :svg => svg_sheet.render(sheet, options.part, options.method)
    :text => plain_text.render(sheet, options.part, options.method)
  }

  io.save_or_print(options.out?.path(), add => add(output)) catch e {
    return io.report(1, "ages: {e}")
  }

  0
}
