// These tests run the real main on a simulated machine.
import server/scenarios { CommandResult, read_file, run_command, write_file }

fn with_tool(scene: fn()) { scenarios.run(main, autostart: false, scene) }

test "the riddles and the key can be made apart" with scenarios {
  with_tool(() => {
    both = run_command("-f text -s 7 -n 3").stdout
    riddles = run_command("-f text -s 7 -n 3 --part riddles").stdout
    key = run_command("-f text -s 7 -n 3 --part key").stdout
    expect riddles.count("Riddle ") == 3
      and not riddles.contains("=")
      and not riddles.contains("Answer")
    expect key.count("Answer ") == 3 and not key.contains("Riddle")
    for line in riddles.lines() + key.lines() { expect both.contains(line) }
  })
}

test "a sheet says how to make it again" with scenarios {
  with_tool(() => {
    first = run_command(each("-f text -n 2", "-f text -n 1 --level hard")).stdout
    (_, some(options)) = first.cut_text("Made with ") else panic("no options")
    expect run_command("-f text {options.trim()}").stdout == first
    expect run_command("-s 1").stdout != run_command("-s 2").stdout
  })
}

test "without --seed, the riddles are new each time" with scenarios {
  with_tool(() => {
    expect run_command("-f text").stdout != run_command("-f text").stdout
  })
}

test "it saves what it would have printed" with scenarios {
  with_tool(() => {
    expect run_command("-s 7 -o sheet") == CommandResult {}
    expect read_file("sheet")?.starts_with("<svg ") == true
    expect read_file("sheet") == run_command("-s 7").stdout
  })
}

test "a bad option exits with 2, and a failed save with 1" with scenarios {
  with_tool(() => {
    for options in [
      "-n 0", "-n x", "--level impossible", "--seed -1", "--part all", "-m add", "extra",
    ] {
      result = run_command(options)
      expect result.exit_code == 2 and result.stdout == "" and result.stderr.starts_with("ages: ")
    }

    expect run_command("-o missing/sheet")
      == CommandResult { exit_code: 1, stderr: "ages: \"missing/sheet\": no such file or folder\n" }
  })
}

// This ties the command to the sheets that printed.tests checks.
test "it prints the sheet that its options ask for" with scenarios {
  with_tool(() => {
    (part, level, method) = (each(Part.all), each(Level.all), each(Method.all))
    sheet = worksheets.make(Recipe { seed: 9, count: 2, level })
    options = "--seed 9 --count 2 --level {level.name} --part {part.name} -m {method.name}"
    expect run_command(options) == CommandResult { stdout: svg_sheet.render(sheet, part, method) }
    expect run_command("{options} --format text")
      == CommandResult { stdout: plain_text.render(sheet, part, method) }
  })
}

test "--level sets every riddle's level" with scenarios {
  with_tool(() => {
    (level, whens) = each(("easy", 0), ("medium", 1), ("hard", 2))
    text = run_command("-s 9 -n 6 -f text --part riddles --level {level}").stdout
    expect text.split_text("Riddle ").list()[1..].map(riddle => riddle.lower_ascii().count("when "))
      == List.filled(6, whens)
  })
}

test "by default it prints six riddles that get harder, and their key" with scenarios {
  with_tool(() => {
    sheet = worksheets.make(Recipe { seed: 9, count: 6, level: none })
    expect run_command("--seed 9").stdout == svg_sheet.render(sheet, :both, :elimination)
  })
}

test "--out replaces a file that's already there" with scenarios {
  with_tool(() => {
    write_file("sheet", "old ".repeat(1000))
    expect run_command("-s 7 -n 1 -f text -o sheet") == CommandResult {}
    expect read_file("sheet") == run_command("-s 7 -n 1 -f text").stdout
  })
}
