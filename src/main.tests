// These tests run the real main on a simulated machine. The sheets that it has to go on printing
// exactly are in sheets.tests.
import server/scenarios { CommandResult, read_file, run_command, write_file }

pub fn with_tool(scene: fn()) { scenarios.run(main, autostart: false, scene) }

// Choosing what the sheet has

test "by default it prints six riddles that get harder, and their key" with scenarios {
  with_tool(() => {
    sheet = worksheets.make(Recipe { seed: 9, count: 6, level: none })
    expect run_command("--seed 9").stdout == svg_sheet.render(sheet, :both, :elimination)
  })
}

// This ties the command to the sheets that printed.tests checks.
test "it prints the sheet that its options ask for" with scenarios {
  with_tool(() => {
    (part, level, method) = (each(Part.all), each(Level.all), each(Method.all))
    ago: YearsAgo? = each(none, 7)
    sheet = worksheets.make(Recipe { seed: 9, count: 2, level, ago })
    var options = "--seed 9 --count 2 --level {level.name} --part {part.name} -m {method.name}"
    if ago is some(years) { options.add(" --ago {years}") }
    expect run_command(options) == CommandResult { stdout: svg_sheet.render(sheet, part, method) }
    expect run_command("{options} --format text")
      == CommandResult { stdout: plain_text.render(sheet, part, method) }
  })
}

test "the riddles and the key can be made apart" with scenarios {
  with_tool(() => {
    both = run_command("-f text -s 7 -n 3").stdout
    riddles = run_command("-f text -s 7 -n 3 --part riddles").stdout
    key = run_command("-f text -s 7 -n 3 --part key").stdout
    expect riddles.count("Riddle ") == 3
      and not riddles.contains("=")
      and not riddles.contains("Answer")
    expect key.count("Answer ") == 3 and not key.contains("Riddle")
    for line in riddles.lines() + key.lines() { expect both.contains(line) }
  })
}

test "--level sets every riddle's level" with scenarios {
  with_tool(() => {
    (level, whens) = each(("easy", 0), ("medium", 1), ("hard", 2))
    text = run_command("-s 9 -n 6 -f text --part riddles --level {level}").stdout
    expect text.split_text("Riddle ").list()[1..].map(riddle => riddle.lower_ascii().count("when "))
      == List.filled(6, whens)
  })
}

// Making a sheet again

test "a sheet says how to make it again" with scenarios {
  with_tool(() => {
    first =
      run_command(each("-f text -n 2", "-f text -n 1 --level hard", "-f text -n 2 --ago 4")).stdout
    (_, some(options)) = first.cut_text("Made with ") else panic("no options")
    expect run_command("-f text {options.trim()}").stdout == first
    expect run_command("-s 1").stdout != run_command("-s 2").stdout
  })
}

test "without --seed, the riddles are new each time" with scenarios {
  with_tool(() => {
    expect run_command("-f text").stdout != run_command("-f text").stdout
  })
}

// Bad options

test "a bad option exits with 2" with scenarios {
  with_tool(() => {
    for options in [
      "-n 0", "-n x", "--level impossible", "--seed -1", "--part all", "-m add", "extra",
    ] {
      result = run_command(options)
      expect result.exit_code == 2 and result.stdout == "" and result.stderr.starts_with("ages: ")
    }
  })
}

test "a count of 0 is refused, and the message names --count" with scenarios {
  with_tool(() => {
    result = run_command("--count 0")
    expect result.exit_code == 2 and result.stdout == "" and result.stderr.contains("--count")
  })
}

test "an unknown method is refused, and the message names the known ones" with scenarios {
  with_tool(() => {
    stderr = "ages: --method has to be one of elimination, substitution (see --help)\n"
    expect run_command("--method graphing") == CommandResult { exit_code: 2, stderr }
  })
}

test "--ago has to be a whole number from 1 to 10" with scenarios {
  with_tool(() => {
    result =
      run_command(each("--ago 0", "--ago 11", "--ago five", "--ago -1", "--ago 2.5", "--ago"))
    expect result.exit_code == 2 and result.stdout == "" and result.stderr.contains("--ago")
  })
}

// Saving with --out

test "it saves what it would have printed" with scenarios {
  with_tool(() => {
    expect run_command("-s 7 -o sheet") == CommandResult {}
    expect read_file("sheet")?.starts_with("<svg ") == true
    expect read_file("sheet") == run_command("-s 7").stdout
  })
}

test "--out replaces a file that's already there" with scenarios {
  with_tool(() => {
    write_file("sheet", "old ".repeat(1000))
    expect run_command("-s 7 -n 1 -f text -o sheet") == CommandResult {}
    expect read_file("sheet") == run_command("-s 7 -n 1 -f text").stdout
  })
}

test "a failed save exits with 1" with scenarios {
  with_tool(() => {
    (options, name) = each(("-o", "missing/sheet"), ("--seed 1 --out", "missing/sheet.svg"))
    expect run_command("{options} {name}")
      == CommandResult { exit_code: 1, stderr: "ages: \"{name}\": no such file or folder\n" }
  })
}

test "a name that promises another format is refused, and its file is left alone" with scenarios {
  with_tool(() => {
    (options, name, advice) = each(
      ("-o", "sheet.pdf", "browser"),
      ("--format text --out", "Sheet.PDF", "browser"),
      ("-o", "sheet.txt", "--format text"),
      ("--format text -o", "sheet.Svg", "--format svg"),
    )

    before: Text? = each(none, "last week\n")
    if before is some(contents) { write_file(name, contents) }
    result = run_command("--seed 1 {options} {name}")
    expect result.exit_code == 2 and result.stdout == "" and result.stderr.contains(advice)
    expect read_file(name) == before
  })
}

test "only the end of a name counts" with scenarios {
  with_tool(() => {
    expect run_command("--seed 1 --format text -o sheet.pdf.txt") == CommandResult {}
    expect read_file("sheet.pdf.txt") == run_command("--seed 1 --format text").stdout
  })
}

// Names are put together from these, so that they end in every way, and come close to doing so.
table Piece | spelling: Str {
  word      | "sheet"
  accented  | "é"
  dot       | "."
  bare_pdf  | "pdf"
  bare_svg  | "svg"
  pdf       | ".pdf"
  svg       | ".svg"
  txt       | ".txt"
  html      | ".html"
}

type Pieces = List<Piece> where 1 <= it.size <= 4

test "a saved file is what its name says, and no other name is refused" (
  pieces: Pieces,
  capitals: u32,
  format: Format,
) with scenarios {
  plain = pieces.map(piece => piece.spelling).join("")
  if plain is "." | ".." { return }  // These are folders.
  var name = ""
  for at, char in plain.char_list() {
    name.add(if (capitals >> at) & 1 == 1 { "{char}".upper_ascii() } else { "{char}" })
  }

  with_tool(() => {
    options = "-s 7 -n 1 -f {format.name}"
    printed = run_command(options).stdout
    is_honest = match plain.cut_last('.').1 else "" {
      "pdf" => false
      "svg" => printed.starts_with("<svg ")
      "txt" => printed.starts_with("How Old Are They Now?\n")
      else => true
    }

    result = run_command("{options} -o {name}")
    if is_honest {
      expect result == CommandResult {} and read_file(name) == printed
    } else {
      expect result.exit_code == 2 and result.stderr != "" and read_file(name) is none
    }
  })
}
