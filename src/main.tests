// These tests run the real main on a simulated machine.
import server/scenarios { CommandResult, read_file, run_command, write_file }

fn with_tool(scene: fn()) { scenarios.run(main, autostart: false, scene) }

test "the riddles and the key can be made apart" with scenarios {
  with_tool(() => {
    both = run_command("-f text -s 7 -n 3").stdout
    riddles = run_command("-f text -s 7 -n 3 --part riddles").stdout
    key = run_command("-f text -s 7 -n 3 --part key").stdout
    expect riddles.count("Riddle ") == 3
      and not riddles.contains("=")
      and not riddles.contains("Answer")
    expect key.count("Answer ") == 3 and not key.contains("Riddle")
    for line in riddles.lines() + key.lines() { expect both.contains(line) }
  })
}

test "a sheet says how to make it again" with scenarios {
  with_tool(() => {
    first =
      run_command(each("-f text -n 2", "-f text -n 1 --level hard", "-f text -n 2 --ago 4")).stdout
    (_, some(options)) = first.cut_text("Made with ") else panic("no options")
    expect run_command("-f text {options.trim()}").stdout == first
    expect run_command("-s 1").stdout != run_command("-s 2").stdout
  })
}

test "without --seed, the riddles are new each time" with scenarios {
  with_tool(() => {
    expect run_command("-f text").stdout != run_command("-f text").stdout
  })
}

test "it saves what it would have printed" with scenarios {
  with_tool(() => {
    expect run_command("-s 7 -o sheet") == CommandResult {}
    expect read_file("sheet")?.starts_with("<svg ") == true
    expect read_file("sheet") == run_command("-s 7").stdout
  })
}

test "a bad option exits with 2, and a failed save with 1" with scenarios {
  with_tool(() => {
    for options in [
      "-n 0", "-n x", "--level impossible", "--seed -1", "--part all", "-m add", "extra",
    ] {
      result = run_command(options)
      expect result.exit_code == 2 and result.stdout == "" and result.stderr.starts_with("ages: ")
    }

    expect run_command("-o missing/sheet")
      == CommandResult { exit_code: 1, stderr: "ages: \"missing/sheet\": no such file or folder\n" }
  })
}

// This ties the command to the sheets that printed.tests checks.
test "it prints the sheet that its options ask for" with scenarios {
  with_tool(() => {
    (part, level, method) = (each(Part.all), each(Level.all), each(Method.all))
    ago: YearsAgo? = each(none, 7)
    sheet = worksheets.make(Recipe { seed: 9, count: 2, level, ago })
    var options = "--seed 9 --count 2 --level {level.name} --part {part.name} -m {method.name}"
    if ago is some(years) { options.add(" --ago {years}") }
    expect run_command(options) == CommandResult { stdout: svg_sheet.render(sheet, part, method) }
    expect run_command("{options} --format text")
      == CommandResult { stdout: plain_text.render(sheet, part, method) }
  })
}

test "--level sets every riddle's level" with scenarios {
  with_tool(() => {
    (level, whens) = each(("easy", 0), ("medium", 1), ("hard", 2))
    text = run_command("-s 9 -n 6 -f text --part riddles --level {level}").stdout
    expect text.split_text("Riddle ").list()[1..].map(riddle => riddle.lower_ascii().count("when "))
      == List.filled(6, whens)
  })
}

test "by default it prints six riddles that get harder, and their key" with scenarios {
  with_tool(() => {
    sheet = worksheets.make(Recipe { seed: 9, count: 6, level: none })
    expect run_command("--seed 9").stdout == svg_sheet.render(sheet, :both, :elimination)
  })
}

test "--out replaces a file that's already there" with scenarios {
  with_tool(() => {
    write_file("sheet", "old ".repeat(1000))
    expect run_command("-s 7 -n 1 -f text -o sheet") == CommandResult {}
    expect read_file("sheet") == run_command("-s 7 -n 1 -f text").stdout
  })
}

test "a name that promises another format is refused, and its file is left alone" with scenarios {
  with_tool(() => {
    (options, name, advice) = each(
      ("-o", "sheet.pdf", "browser"),
      ("--format text --out", "Sheet.PDF", "browser"),
      ("-o", "sheet.txt", "--format text"),
      ("--format text -o", "sheet.Svg", "--format svg"),
    )

    before: Text? = each(none, "last week\n")
    if before is some(contents) { write_file(name, contents) }
    result = run_command("--seed 1 {options} {name}")
    expect result.exit_code == 2 and result.stdout == "" and result.stderr.contains(advice)
    expect read_file(name) == before
  })
}

test "only the end of a name counts" with scenarios {
  with_tool(() => {
    expect run_command("--seed 1 --format text -o sheet.pdf.txt") == CommandResult {}
    expect read_file("sheet.pdf.txt") == run_command("--seed 1 --format text").stdout
  })
}

// Names are put together from these, so that they end in every way, and come close to doing so.
table Piece | spelling: Str {
  word      | "sheet"
  accented  | "é"
  dot       | "."
  bare_pdf  | "pdf"
  bare_svg  | "svg"
  pdf       | ".pdf"
  svg       | ".svg"
  txt       | ".txt"
  html      | ".html"
}

type Pieces = List<Piece> where 1 <= it.size <= 4

test "a saved file is what its name says, and no other name is refused" (
  pieces: Pieces,
  capitals: u32,
  format: Format,
) with scenarios {
  plain = pieces.map(piece => piece.spelling).join("")
  if plain is "." | ".." { return }  // These are folders.
  var name = ""
  for at, char in plain.char_list() {
    name.add(if (capitals >> at) & 1 == 1 { "{char}".upper_ascii() } else { "{char}" })
  }

  with_tool(() => {
    options = "-s 7 -n 1 -f {format.name}"
    printed = run_command(options).stdout
    is_honest = match plain.cut_last('.').1 else "" {
      "pdf" => false
      "svg" => printed.starts_with("<svg ")
      "txt" => printed.starts_with("How Old Are They Now?\n")
      else => true
    }

    result = run_command("{options} -o {name}")
    if is_honest {
      expect result == CommandResult {} and read_file(name) == printed
    } else {
      expect result.exit_code == 2 and result.stderr != "" and read_file(name) is none
    }
  })
}

test "an unknown method is refused, and the message names the known ones" with scenarios {
  with_tool(() => {
    stderr = "ages: --method has to be one of elimination, substitution (see --help)\n"
    expect run_command("--method graphing") == CommandResult { exit_code: 2, stderr }
  })
}

test "--ago has to be a whole number from 1 to 10" with scenarios {
  with_tool(() => {
    result =
      run_command(each("--ago 0", "--ago 11", "--ago five", "--ago -1", "--ago 2.5", "--ago"))
    expect result.exit_code == 2 and result.stdout == "" and result.stderr.contains("--ago")
  })
}

fn expect_output(options: Str, stdout: Str) {
  with_tool(() => { expect run_command(options) == CommandResult { stdout } })
}

test "easy riddles and their key by substitution" with scenarios {
  expect_output(
    "--seed 11 --count 4 --level easy --format text --method substitution",
    """
      How Old Are They Now?
      All ages are whole numbers of years. Count “ago” and “in” from today.

      Riddle 1
      Grace is at the zoo with her mother Amara.
        1. Three years ago, Grace was half as old as she will be in two years.
        2. One year ago, Amara was six times as old as her daughter was then.
      How old are they now?

      Riddle 2
      Felix is doing a jigsaw with his mother Eva.
        1. Eva is three times as old as her son will be in three years.
        2. Eva is 35 years older than her son.
      How old are they now?

      Riddle 3
      Rosa is at a wedding with her brother Victor.
        1. Eight years ago, Rosa was twice as old as her brother was then.
        2. Victor is one year younger than his sister.
      How old are they now?

      Riddle 4
      Sofia is waiting for a train with her uncle Zach.
        1. One year ago, Sofia was a third as old as her uncle was then.
        2. In four years, their ages will add up to 50.
      How old are they now?

      Answer 1
      Grace is 8 and Amara is 43.
      Let G and A be the ages of Grace and Amara today.
        Clue 1                 G − 3 = (G + 2)/2
        Multiply by 2      (1) 2G − 6 = G + 2
        Clue 2                 A − 1 = 6(G − 1)
        Simplify           (2) A − 1 = 6G − 6
        Solve (1) for G    (3) G = 8
        Put G = 8 in (2)       A − 1 = 6 × 8 − 6
        Simplify           (4) A − 1 = 42
        Solve (4) for A    (5) A = 43

      Answer 2
      Felix is 13 and Eva is 48.
      Let F and E be the ages of Felix and Eva today.
        Clue 1                  E = 3(F + 3)
        Simplify            (1) E = 3F + 9
        Clue 2              (2) E = F + 35
        Put (1) in (2)      (3) 3F + 9 = F + 35
        Solve (3) for F     (4) 2F = 26, so F = 13
        Put F = 13 in (1)   (5) E = 3 × 13 + 9, so E = 48

      Answer 3
      Rosa is 10 and Victor is 9.
      Let R and V be the ages of Rosa and Victor today.
        Clue 1                  R − 8 = 2(V − 8)
        Simplify            (1) R − 8 = 2V − 16
        Clue 2              (2) V = R − 1
        Put (2) in (1)          R − 8 = 2(R − 1) − 16
        Simplify            (3) R − 8 = 2R − 18
        Solve (3) for R     (4) R = 10
        Put R = 10 in (2)   (5) V = 10 − 1, so V = 9

      Answer 4
      Sofia is 11 and Zach is 31.
      Let S and Z be the ages of Sofia and Zach today.
        Clue 1                  S − 1 = (Z − 1)/3
        Multiply by 3       (1) 3S − 3 = Z − 1
        Clue 2                  (Z + 4) + (S + 4) = 50
        Simplify            (2) S + Z + 8 = 50
        Solve (1) for Z     (3) Z = 3S − 2
        Put (3) in (2)          S + (3S − 2) + 8 = 50
        Simplify            (4) 4S + 6 = 50
        Solve (4) for S     (5) 4S = 44, so S = 11
        Put S = 11 in (3)   (6) Z = 3 × 11 − 2, so Z = 31

      Made with --seed 11 --count 4 --level easy

      """,
  )
}

test "a key by substitution in which a letter is on both sides" with scenarios {
  expect_output(
    "--seed 11 --count 3 --level medium --format text --part key -m substitution",
    """
      How Old Are They Now?

      Answer 1
      Lucy is 5 and Sofia is 3.
      Let L and S be the ages of Lucy and Sofia today.
        Clue 1: “when” is (L − S) years ago       L = 5(S − (L − S))
        Simplify                              (1) L = 10S − 5L
        Clue 2                                    S = (S + 9)/4
        Multiply by 4                         (2) 4S = S + 9
        Solve (2) for S                       (3) 3S = 9, so S = 3
        Put S = 3 in (1)                          L = 10 × 3 − 5L
        Simplify                              (4) L = 30 − 5L
        Solve (4) for L                       (5) 6L = 30, so L = 5

      Answer 2
      Sofia is 12 and Carl is 36.
      Let S and C be the ages of Sofia and Carl today.
        Clue 1                                    C − 6 = 5(S − 6)
        Simplify                              (1) C − 6 = 5S − 30
        Clue 2: “when” is in (50 − C) years       C = (S + (50 − C)) + 10
        Simplify                              (2) C = S + 60 − C
        Solve (1) for C                       (3) C = 5S − 24
        Put (3) in (2)                            5S − 24 = S + 60 − (5S − 24)
        Simplify                              (4) 5S − 24 = 84 − 4S
        Solve (4) for S                       (5) 9S = 108, so S = 12
        Put S = 12 in (3)                     (6) C = 5 × 12 − 24, so C = 36

      Answer 3
      Paul is 18, Jamal is 45 and Anna is 19.
      Let P, J and A be the ages of Paul, Jamal and Anna today.
        Clue 1                                   J − 9 = 4(P − 9)
        Simplify                             (1) J − 9 = 4P − 36
        Clue 2: “when” is in (J − P) years       P = (J + (J − P))/4
        Multiply by 4                        (2) 4P = 2J − P
        Clue 3                               (3) P + 4 = A + 3
        Solve (1) for J                      (4) J = 4P − 27
        Put (4) in (2)                           4P = 2(4P − 27) − P
        Simplify                             (5) 4P = 7P − 54
        Solve (5) for P                      (6) 3P = 54, so P = 18
        Put P = 18 in (3)                        18 + 4 = A + 3
        Simplify                             (7) 22 = A + 3
        Solve (7) for A                      (8) A = 19
        Put P = 18 in (4)                    (9) J = 4 × 18 − 27, so J = 45

      Made with --seed 11 --count 3 --level medium

      """,
  )
}

test "a key by substitution with a fraction" with scenarios {
  expect_output(
    "--seed 559 --count 1 --level hard --format text --method substitution",
    """
      How Old Are They Now?
      All ages are whole numbers of years. Count “ago” and “in” from today.

      Riddle 1
      Grace is planting a tree with her brother Carl and her aunt Nadia.
        1. Seven years ago, Nadia was four times as old as Carl was then.
        2. Nadia is seven years older than Carl will be when Grace is three times as old as Grace is now.
        3. Carl is four times as old as Grace was when he was as old as she is now.
      How old are they now?

      Answer 1
      Grace is 10, Carl is 16 and Nadia is 43.
      Let G, C and N be the ages of Grace, Carl and Nadia today.
        Clue 1                                    N − 7 = 4(C − 7)
        Simplify                              (1) N − 7 = 4C − 28
        Clue 2: “when” is in 2G years             N = (C + 2G) + 7
        Simplify                              (2) N = 2G + C + 7
        Clue 3: “when” is (C − G) years ago       C = 4(G − (C − G))
        Simplify                              (3) C = 8G − 4C
        Solve (1) for N                       (4) N = 4C − 21
        Put (4) in (2)                        (5) 4C − 21 = 2G + C + 7
        Solve (3) for G                       (6) 8G = 5C, so G = 5C/8
        Put (6) in (5)                            4C − 21 = 2 × 5C/8 + C + 7
        Multiply by 4                         (7) 16C − 84 = 9C + 28
        Solve (7) for C                       (8) 7C = 112, so C = 16
        Put C = 16 in (6)                     (9) G = 5 × 16/8, so G = 10
        Put C = 16 in (4)                    (10) N = 4 × 16 − 21, so N = 43

      Made with --seed 559 --count 1 --level hard

      """,
  )
}

test "a key by substitution with a fraction in brackets" with scenarios {
  expect_output(
    "--seed 685 --count 1 --level hard --format text --part key --method substitution",
    """
      How Old Are They Now?

      Answer 1
      Fatima is 15, Victor is 74, Diego is 20 and Leo is 45.
      Let F, V, D and L be the ages of Fatima, Victor, Diego and Leo today.
        Clue 1                                    (F − 12) + (V − 12) = 65
        Simplify                              (1) F + V − 24 = 65
        Clue 2: “when” is in (L − D) years        D = (F + (L − D))/2
        Multiply by 2                         (2) 2D = F + L − D
        Clue 3                                (3) L = 3F
        Clue 4: “when” is in (3D − F) years       L + (3D − F) = 90
        Simplify                              (4) 3D + L − F = 90
        Put (3) in (2)                            2D = F + 3F − D
        Simplify                              (5) 2D = 4F − D
        Put (3) in (4)                            3D + 3F − F = 90
        Simplify                              (6) 2F + 3D = 90
        Solve (1) for F                       (7) F = 89 − V
        Put (7) in (5)                            2D = 4(89 − V) − D
        Simplify                              (8) 2D = 356 − 4V − D
        Put (7) in (6)                            2(89 − V) + 3D = 90
        Simplify                              (9) 3D + 178 − 2V = 90
        Solve (8) for V                      (10) 4V = 356 − 3D, so V = (356 − 3D)/4
        Put (10) in (9)                           3D + 178 − 2((356 − 3D)/4) = 90
        Multiply by 2                        (11) 9D = 180
        Solve (11) for D                     (12) D = 20
        Put D = 20 in (10)                   (13) V = (356 − 3 × 20)/4, so V = 74
        Put V = 74 in (7)                    (14) F = 89 − 74, so F = 15
        Put F = 15 in (3)                    (15) L = 3 × 15, so L = 45

      Made with --seed 685 --count 1 --level hard

      """,
  )
}

test "a key by substitution with a fraction that's reduced" with scenarios {
  expect_output(
    "--seed 948 --count 1 --level hard --format text --part key --method substitution",
    """
      How Old Are They Now?

      Answer 1
      Mateo is 12, Hugo is 68, Adam is 14 and Diego is 40.
      Let M, H, A and D be the ages of Mateo, Hugo, Adam and Diego today.
        Clue 1: “when” is in (H − D) years       M + (H − D) = 40
        Simplify                             (1) M + H − D = 40
        Clue 2                               (2) H + 2 = 5A
        Clue 3                                   D − 5 = 5(M − 5)
        Simplify                             (3) D − 5 = 5M − 25
        Clue 4: “when” is in 2M years            (H + 2M) + (A + 2M) = 130
        Simplify                             (4) 4M + H + A = 130
        Solve (2) for H                      (5) H = 5A − 2
        Put (5) in (1)                           M + (5A − 2) − D = 40
        Simplify                             (6) M + 5A − D − 2 = 40
        Put (5) in (4)                           4M + (5A − 2) + A = 130
        Simplify                             (7) 4M + 6A − 2 = 130
        Solve (3) for D                      (8) D = 5M − 20
        Put (8) in (6)                           M + 5A − (5M − 20) − 2 = 40
        Simplify                             (9) 5A + 18 − 4M = 40
        Solve (7) for M                     (10) 4M = 132 − 6A, so M = (66 − 3A)/2
        Put (10) in (9)                          5A + 18 − 4((66 − 3A)/2) = 40
        Simplify                            (11) 11A − 114 = 40
        Solve (11) for A                    (12) 11A = 154, so A = 14
        Put A = 14 in (10)                  (13) M = (66 − 3 × 14)/2, so M = 12
        Put M = 12 in (8)                   (14) D = 5 × 12 − 20, so D = 40
        Put A = 14 in (5)                   (15) H = 5 × 14 − 2, so H = 68

      Made with --seed 948 --count 1 --level hard

      """,
  )
}

test "the riddles alone, with a method" with scenarios {
  expect_output(
    "--seed 11 --count 3 --format text --part riddles --method substitution",
    """
      How Old Are They Now?
      All ages are whole numbers of years. Count “ago” and “in” from today.

      Riddle 1
      Grace is at the zoo with her mother Amara.
        1. Three years ago, Grace was half as old as she will be in two years.
        2. One year ago, Amara was six times as old as her daughter was then.
      How old are they now?

      Riddle 2
      Julia is at the market with her uncle Ravi.
        1. Julia is a quarter as old as her uncle was six years ago.
        2. When Julia is as old as Ravi is now, their ages will add up to 95.
      How old are they now?

      Riddle 3
      Kenji is doing a jigsaw with his aunt Mei and his father Samuel.
        1. When Kenji is as old as Mei is now, she will be 60.
        2. Twelve years ago, Samuel was one year younger than his son will be in twenty years.
        3. Samuel is five times as old as Mei was when he was 10.
      How old are they now?

      Made with --seed 11 --count 3

      """,
  )
}

test "a key by elimination, asked for by name" with scenarios {
  expect_output(
    "--seed 11 --count 2 --level easy --format text --part key --method elimination",
    """
      How Old Are They Now?

      Answer 1
      Grace is 8 and Amara is 43.
      Let G and A be the ages of Grace and Amara today.
        Clue 1                 G − 3 = (G + 2)/2
        Multiply by 2          2G − 6 = G + 2
        Collect terms      (1) G = 8
        Clue 2                 A − 1 = 6(G − 1)
        Simplify               A − 1 = 6G − 6
        Collect terms      (2) 6G − A = 5
        Put G = 8 in (2)   (3) 6 × 8 − A = 5, so A = 43

      Answer 2
      Felix is 13 and Eva is 48.
      Let F and E be the ages of Felix and Eva today.
        Clue 1                      E = 3(F + 3)
        Simplify                    E = 3F + 9
        Collect terms           (1) E − 3F = 9
        Clue 2                      E = F + 35
        Collect terms           (2) E − F = 35
        Subtract (1) from (2)   (3) 2F = 26
        Divide (3) by 2         (4) F = 13
        Put F = 13 in (1)       (5) E − 3 × 13 = 9, so E = 48

      Made with --seed 11 --count 2 --level easy

      """,
  )
}

test "easy riddles with a follow-up" with scenarios {
  expect_output(
    "--seed 1 --count 2 --level easy --format text --ago 5",
    """
      How Old Are They Now?
      All ages are whole numbers of years. Count “ago” and “in” from today.

      Riddle 1
      Maya is at a wedding with her aunt Yasmin.
        1. Maya is half as old as she will be in six years.
        2. Twenty years ago, Yasmin was seven years older than her niece will be in three years.
      How old are they now?
      How old were Maya and Yasmin five years ago?

      Riddle 2
      Priya is planting a tree with her father George.
        1. In four years, George will be three times as old as his daughter will be then.
        2. Nine years ago, Priya was a third as old as she will be in one year.
      How old are they now?
      How old were Priya and George five years ago?

      Answer 1
      Maya is 6 and Yasmin is 36.
      Five years ago, Maya was 1 and Yasmin was 31.
      Let M and Y be the ages of Maya and Yasmin today.
        Clue 1                 M = (M + 6)/2
        Multiply by 2          2M = M + 6
        Collect terms      (1) M = 6
        Clue 2                 Y − 20 = (M + 3) + 7
        Simplify               Y − 20 = M + 10
        Collect terms      (2) Y − M = 30
        Put M = 6 in (2)   (3) Y − 6 = 30, so Y = 36

      Answer 2
      Priya is 14 and George is 50.
      Five years ago, Priya was 9 and George was 45.
      Let P and G be the ages of Priya and George today.
        Clue 1                  G + 4 = 3(P + 4)
        Simplify                G + 4 = 3P + 12
        Collect terms       (1) G − 3P = 8
        Clue 2                  P − 9 = (P + 1)/3
        Multiply by 3           3P − 27 = P + 1
        Collect terms       (2) 2P = 28
        Divide (2) by 2     (3) P = 14
        Put P = 14 in (1)   (4) G − 3 × 14 = 8, so G = 50

      Made with --seed 1 --count 2 --level easy --ago 5

      """,
  )
}

test "a follow-up about one year ago, for two, three and four people" with scenarios {
  expect_output(
    "--seed 20 --count 3 --format text --ago 1",
    """
      How Old Are They Now?
      All ages are whole numbers of years. Count “ago” and “in” from today.

      Riddle 1
      Kenji is at a wedding with his mother Maya.
        1. In eight years, Kenji will be three times as old as he is now.
        2. In ten years, Kenji will be a third as old as his mother is now.
      How old are they now?
      How old were Kenji and Maya one year ago?

      Riddle 2
      Tara is at the market with her mother Vera and her brother Walter.
        1. In five years, Tara will be a third as old as her mother will be then.
        2. Tara is six times as old as Walter was when she was born.
        3. Walter is two years older than his sister.
      How old are they now?
      How old were Tara, Vera and Walter one year ago?

      Riddle 3
      Carl is baking bread with his father Samuel, his brother Adam and his mother Bella.
        1. In fifteen years, Samuel will be four times as old as Adam was three years ago.
        2. When Bella is twice as old as she is now, Carl will be 60.
        3. Adam is twice as old as he was nine years ago.
        4. When Adam is as old as Bella is now, Carl’s and Samuel’s ages will add up to 115.
      How old are they now?
      How old were Carl, Samuel, Adam and Bella one year ago?

      Answer 1
      Kenji is 4 and Maya is 42.
      One year ago, Kenji was 3 and Maya was 41.
      Let K and M be the ages of Kenji and Maya today.
        Clue 1                 K + 8 = 3K
        Collect terms      (1) 2K = 8
        Clue 2                 K + 10 = M/3
        Multiply by 3          3K + 30 = M
        Collect terms      (2) M − 3K = 30
        Divide (1) by 2    (3) K = 4
        Put K = 4 in (2)   (4) M − 3 × 4 = 30, so M = 42

      Answer 2
      Tara is 12, Vera is 46 and Walter is 14.
      One year ago, Tara was 11, Vera was 45 and Walter was 13.
      Let T, V and W be the ages of Tara, Vera and Walter today.
        Clue 1                              T + 5 = (V + 5)/3
        Multiply by 3                       3T + 15 = V + 5
        Collect terms                   (1) V − 3T = 10
        Clue 2: “when” is T years ago       T = 6(W − T)
        Simplify                            T = 6W − 6T
        Collect terms                   (2) 7T − 6W = 0
        Clue 3                              W = T + 2
        Collect terms                   (3) W − T = 2
        Multiply (3) by 6               (4) 6W − 6T = 12
        Add (2) and (4)                 (5) T = 12
        Put T = 12 in (2)               (6) 7 × 12 − 6W = 0, so 6W = 84
        Divide (6) by 6                 (7) W = 14
        Put T = 12 in (1)               (8) V − 3 × 12 = 10, so V = 46

      Answer 3
      Carl is 14, Samuel is 45, Adam is 18 and Bella is 46.
      One year ago, Carl was 13, Samuel was 44, Adam was 17 and Bella was 45.
      Let C, S, A and B be the ages of Carl, Samuel, Adam and Bella today.
        Clue 1                                   S + 15 = 4(A − 3)
        Simplify                                 S + 15 = 4A − 12
        Collect terms                        (1) 4A − S = 27
        Clue 2: “when” is in B years         (2) C + B = 60
        Clue 3                                   A = 2(A − 9)
        Simplify                                 A = 2A − 18
        Collect terms                        (3) A = 18
        Clue 4: “when” is in (B − A) years       (C + (B − A)) + (S + (B − A)) = 115
        Simplify                             (4) C + S + 2B − 2A = 115
        Add (1) and (4)                      (5) C + 2A + 2B = 142
        Subtract (2) from (5)                (6) 2A + B = 82
        Put A = 18 in (6)                    (7) 2 × 18 + B = 82, so B = 46
        Put B = 46 in (2)                    (8) C + 46 = 60, so C = 14
        Put A = 18 in (1)                    (9) 4 × 18 − S = 27, so S = 45

      Made with --seed 20 --count 3 --ago 1

      """,
  )
}

test "a follow-up in a key by substitution" with scenarios {
  expect_output(
    "--seed 41 --count 1 --level hard --format text --method substitution --ago 10",
    """
      How Old Are They Now?
      All ages are whole numbers of years. Count “ago” and “in” from today.

      Riddle 1
      Kofi is on a camping trip with his father Samuel, his uncle Walter and his mother Bella.
        1. Kofi is twice as old as Samuel was when Walter was born.
        2. When Kofi is as old as Samuel is now, Kofi’s and Walter’s ages will add up to 120.
        3. Samuel is one year older than Bella.
        4. Kofi is three times as old as he was twelve years ago.
      How old are they now?
      How old were Kofi, Samuel, Walter and Bella ten years ago?

      Answer 1
      Kofi is 18, Samuel is 49, Walter is 40 and Bella is 48.
      Ten years ago, Kofi was 8, Samuel was 39, Walter was 30 and Bella was 38.
      Let K, S, W and B be the ages of Kofi, Samuel, Walter and Bella today.
        Clue 1: “when” is W years ago            K = 2(S − W)
        Simplify                             (1) K = 2S − 2W
        Clue 2: “when” is in (S − K) years       S + (W + (S − K)) = 120
        Simplify                             (2) 2S + W − K = 120
        Clue 3                               (3) S = B + 1
        Clue 4                                   K = 3(K − 12)
        Simplify                             (4) K = 3K − 36
        Solve (4) for K                      (5) 2K = 36, so K = 18
        Put K = 18 in (1)                    (6) 18 = 2S − 2W
        Put K = 18 in (2)                    (7) 2S + W − 18 = 120
        Put (3) in (6)                           18 = 2(B + 1) − 2W
        Simplify                             (8) 18 = 2B + 2 − 2W
        Put (3) in (7)                           2(B + 1) + W − 18 = 120
        Simplify                             (9) W + 2B − 16 = 120
        Solve (8) for W                     (10) 2W = 2B − 16, so W = B − 8
        Put (10) in (9)                          (B − 8) + 2B − 16 = 120
        Simplify                            (11) 3B − 24 = 120
        Solve (11) for B                    (12) 3B = 144, so B = 48
        Put B = 48 in (10)                  (13) W = 48 − 8, so W = 40
        Put B = 48 in (3)                   (14) S = 48 + 1, so S = 49

      Made with --seed 41 --count 1 --level hard --ago 10

      """,
  )
}

test "the riddles alone, with a follow-up" with scenarios {
  expect_output(
    "--seed 60 --count 3 --format text --part riddles --ago 3",
    """
      How Old Are They Now?
      All ages are whole numbers of years. Count “ago” and “in” from today.

      Riddle 1
      Mateo is waiting for a train with his aunt Keiko.
        1. In two years, Keiko will be six times as old as her nephew is now.
        2. Twenty years ago, Keiko was half as old as she is now.
      How old are they now?
      How old were Mateo and Keiko three years ago?

      Riddle 2
      Adam is waiting for a train with his brother Ravi.
        1. In seven years, Adam will be five times as old as he was five years ago.
        2. Ravi is eight years younger than Adam will be when Ravi is as old as Adam is now.
      How old are they now?
      How old were Adam and Ravi three years ago?

      Riddle 3
      Kofi is playing cards with his aunt Eva and his mother Sofia.
        1. Kofi is as old as Eva was when Sofia was 12.
        2. When Eva is as old as Sofia is now, Eva will be four times as old as Kofi will be then.
        3. Sofia is six years older than Eva was five years ago.
      How old are they now?
      How old were Kofi, Eva and Sofia three years ago?

      Made with --seed 60 --count 3 --ago 3

      """,
  )
}

test "the key alone, with a follow-up" with scenarios {
  expect_output(
    "--seed 60 --count 3 --format text --part key --ago 3",
    """
      How Old Are They Now?

      Answer 1
      Mateo is 7 and Keiko is 40.
      Three years ago, Mateo was 4 and Keiko was 37.
      Let M and K be the ages of Mateo and Keiko today.
        Clue 1                  K + 2 = 6M
        Collect terms       (1) 6M − K = 2
        Clue 2                  K − 20 = K/2
        Multiply by 2           2K − 40 = K
        Collect terms       (2) K = 40
        Put K = 40 in (1)   (3) 6M − 40 = 2, so 6M = 42
        Divide (3) by 6     (4) M = 7

      Answer 2
      Adam is 8 and Ravi is 4.
      Three years ago, Adam was 5 and Ravi was 1.
      Let A and R be the ages of Adam and Ravi today.
        Clue 1                                   A + 7 = 5(A − 5)
        Simplify                                 A + 7 = 5A − 25
        Collect terms                        (1) 4A = 32
        Clue 2: “when” is in (A − R) years       R = (A + (A − R)) − 8
        Simplify                                 R = 2A − R − 8
        Collect terms                        (2) 2A − 2R = 8
        Divide (1) by 4                      (3) A = 8
        Divide (2) by 2                      (4) A − R = 4
        Put A = 8 in (4)                     (5) 8 − R = 4, so R = 4

      Answer 3
      Kofi is 11, Eva is 47 and Sofia is 48.
      Three years ago, Kofi was 8, Eva was 44 and Sofia was 45.
      Let K, E and S be the ages of Kofi, Eva and Sofia today.
        Clue 1: “when” is (S − 12) years ago       K = E − (S − 12)
        Simplify                                   K = E + 12 − S
        Collect terms                          (1) K + S − E = 12
        Clue 2: “when” is in (S − E) years         S = 4(K + (S − E))
        Simplify                                   S = 4K + 4S − 4E
        Collect terms                          (2) 4E − 4K − 3S = 0
        Clue 3                                     S = (E − 5) + 6
        Simplify                                   S = E + 1
        Collect terms                          (3) S − E = 1
        Multiply (1) by 4                      (4) 4K + 4S − 4E = 48
        Add (4) and (2)                        (5) S = 48
        Put S = 48 in (3)                      (6) 48 − E = 1, so E = 47
        Put E = 47 and S = 48 in (1)           (7) K + 48 − 47 = 12, so K = 11

      Made with --seed 60 --count 3 --ago 3

      """,
  )
}

// Mateo is 7 and Keiko 40. Adam is 8 and Ravi 4. Kofi is 11, Eva 47 and Sofia 48.
test "a follow-up leaves out whoever wasn't born yet" with scenarios {
  with_tool(() => {
    text = run_command("--seed 60 --count 3 --format text --ago 10").stdout
    expect text.lines().filter(line => line.lower_ascii().contains("ten years ago")) == [
      "How old was Keiko ten years ago?",
      "How old were Kofi, Eva and Sofia ten years ago?",
      "Ten years ago, Keiko was 30.",
      "Ten years ago, Kofi was 1, Eva was 37 and Sofia was 38.",
    ]

    expect text.contains("How old are they now?\n\nRiddle 3\n")
    expect text.contains("Adam is 8 and Ravi is 4.\nLet A and R ")
  })
}

test "no clue is printed just to rule out a grandparent older than neither parent" with scenarios {
  with_tool(() => {
    (seed, needless) = each(
      // This only rules out such ages as a mother of 62, a father of 60 and a grandmother of 43.
      (1833, "Sofia is two years younger than Diego will be when Ben is twice as old as she"),
      // This only rules out a father of 30, a mother of 25 and a grandfather of 25.
      (63853, "Nadia is half as old as she will be in ten years."),
    )

    text = run_command("--seed {seed} --count 1 --level hard --format text").stdout
    expect text.contains("Riddle 1\n") and not text.contains(needless)
  })
}

test "a riddle stays if a second answer has a grandmother older than just one parent"
    with scenarios {
  expect_output(
    "--seed 287272 --count 1 --level hard --format text",
    """
      How Old Are They Now?
      All ages are whole numbers of years. Count “ago” and “in” from today.

      Riddle 1
      Kenji is painting a fence with his grandmother Zoe, his father Felix and his mother Priya.
        1. When Priya is as old as Felix is now, Felix’s and Priya’s ages will add up to 85.
        2. Five years ago, Felix was six times as old as his son was then.
        3. In nine years, Kenji will be a third as old as his grandmother was seven years ago.
        4. Priya is six years younger than Zoe was when Priya was 15.
      How old are they now?

      Answer 1
      Kenji is 11, Zoe is 67, Felix is 41 and Priya is 38.
      Let K, Z, F and P be the ages of Kenji, Zoe, Felix and Priya today.
        Clue 1: “when” is in (F − P) years         (F + (F − P)) + F = 85
        Simplify                               (1) 3F − P = 85
        Clue 2                                     F − 5 = 6(K − 5)
        Simplify                                   F − 5 = 6K − 30
        Collect terms                          (2) 6K − F = 25
        Clue 3                                     K + 9 = (Z − 7)/3
        Multiply by 3                              3K + 27 = Z − 7
        Collect terms                          (3) Z − 3K = 34
        Clue 4: “when” is (P − 15) years ago       P = (Z − (P − 15)) − 6
        Simplify                                   P = Z + 9 − P
        Collect terms                          (4) 2P − Z = 9
        Add (3) and (4)                        (5) 2P − 3K = 43
        Multiply (1) by 2                      (6) 6F − 2P = 170
        Add (6) and (5)                        (7) 6F − 3K = 213
        Divide (7) by 3                        (8) 2F − K = 71
        Multiply (2) by 2                      (9) 12K − 2F = 50
        Add (9) and (8)                       (10) 11K = 121
        Divide (10) by 11                     (11) K = 11
        Put K = 11 in (2)                     (12) 6 × 11 − F = 25, so F = 41
        Put F = 41 in (1)                     (13) 3 × 41 − P = 85, so P = 38
        Put K = 11 in (3)                     (14) Z − 3 × 11 = 34, so Z = 67

      Made with --seed 287272 --count 1 --level hard

      """,
  )
}

test "a riddle stays if a second answer has a grandmother no older than the only parent"
    with scenarios {
  expect_output(
    "--seed 1500 --count 1 --level hard --format text",
    """
      How Old Are They Now?
      All ages are whole numbers of years. Count “ago” and “in” from today.

      Riddle 1
      Nadia is flying a kite with her grandmother Clara, her father Samuel and her sister Ruth.
        1. Nadia is six times as old as her sister.
        2. Samuel is twice as old as Nadia will be when Ruth is 15.
        3. Four years ago, Nadia was a third as old as she is now.
        4. When Nadia is three times as old as she is now, Ruth’s and Clara’s ages will add up to 90.
      How old are they now?

      Answer 1
      Nadia is 6, Clara is 65, Samuel is 40 and Ruth is 1.
      Let N, C, S and R be the ages of Nadia, Clara, Samuel and Ruth today.
        Clue 1                                    N = 6R
        Collect terms                         (1) N − 6R = 0
        Clue 2: “when” is in (15 − R) years       S = 2(N + (15 − R))
        Simplify                                  S = 2N + 30 − 2R
        Collect terms                         (2) S + 2R − 2N = 30
        Clue 3                                    N − 4 = N/3
        Multiply by 3                             3N − 12 = N
        Collect terms                         (3) 2N = 12
        Clue 4: “when” is in 2N years             (R + 2N) + (C + 2N) = 90
        Simplify                              (4) 4N + C + R = 90
        Divide (3) by 2                       (5) N = 6
        Put N = 6 in (1)                      (6) 6 − 6R = 0, so 6R = 6
        Divide (6) by 6                       (7) R = 1
        Put N = 6 and R = 1 in (4)            (8) 4 × 6 + C + 1 = 90, so C = 65
        Put N = 6 and R = 1 in (2)            (9) S + 2 × 1 − 2 × 6 = 30, so S = 40

      Made with --seed 1500 --count 1 --level hard

      """,
  )
}

test "a riddle with both parents and no grandparent stays" with scenarios {
  expect_output(
    "--seed 33898 --count 1 --level hard --format text",
    """
      How Old Are They Now?
      All ages are whole numbers of years. Count “ago” and “in” from today.

      Riddle 1
      Samuel is waiting for a train with his mother Clara, his father Emil and his brother Tom.
        1. When Clara was 40, Samuel was 5.
        2. Tom is eight years younger than Clara was when Emil was twice as old as Samuel is now.
        3. Samuel is half as old as he will be in twelve years.
        4. In four years, Tom will be a third as old as Clara will be then.
      How old are they now?

      Answer 1
      Samuel is 12, Clara is 47, Emil is 50 and Tom is 13.
      Let S, C, E and T be the ages of Samuel, Clara, Emil and Tom today.
        Clue 1: “when” is (C − 40) years ago       S − (C − 40) = 5
        Simplify                                   S + 40 − C = 5
        Collect terms                          (1) C − S = 35
        Clue 2: “when” is (E − 2S) years ago       T = (C − (E − 2S)) − 8
        Simplify                                   T = 2S + C − E − 8
        Collect terms                          (2) 2S + C − E − T = 8
        Clue 3                                     S = (S + 12)/2
        Multiply by 2                              2S = S + 12
        Collect terms                          (3) S = 12
        Clue 4                                     T + 4 = (C + 4)/3
        Multiply by 3                              3T + 12 = C + 4
        Collect terms                          (4) C − 3T = 8
        Put S = 12 in (1)                      (5) C − 12 = 35, so C = 47
        Put C = 47 in (4)                      (6) 47 − 3T = 8, so 3T = 39
        Divide (6) by 3                        (7) T = 13
        Put S = 12, C = 47 and T = 13 in (2)   (8) 2 × 12 + 47 − E − 13 = 8, so E = 50

      Made with --seed 33898 --count 1 --level hard

      """,
  )
}
