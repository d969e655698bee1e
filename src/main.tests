// These tests run the real main on a simulated machine.
import server/scenarios { CommandResult, run_command }
import ./samples { example_village, protected_village }

const alone = "positions: a\nworkshop: Lan\nneeds: 1\nprefers: a\n"

fn with_tool(scene: fn()) {
  files: [(Str, [u8])] = [
    ("alone", alone),
    ("village", example_village),
    ("protected", protected_village),
    ("legacy", [0xe0]),
  ]

  scenarios.run(main, autostart: false, files: files, scene)
}

// Runs the command on a sheet from standard input, which has to be refused at that line.
fn expect_refused(input: Str, options: Str, line: Int) {
  refused = run_command("- {options}", input: input)
  expect refused.exit_code == 1 and refused.stdout == ""
  expect refused.stderr.starts_with("kiln-lots: line {line}: ")
}

// The report, and the command line.

test "a sheet is read from a file or from standard input" with scenarios {
  with_tool(() => {
    printed = CommandResult { stdout: report(sheet.read(alone)) }
    expect printed.stdout.starts_with("1 workshop, 1 position, 1 choosing order.\n")
    expect run_command("alone") == printed
    expect run_command("-", input: alone) == printed
  })
}

// The example has every kind of line, so it's also a good sample for stet to damage.
test "the example prints what README.md shows" with scenarios {
  with_tool(() => {
    printed = run_command("village").stdout
    expect printed.contains("""
      Lan needs 2                       straight  back-and-forth
        1. Giữa dưới                 1/3   33.3%     1/3   33.3%
        2. Giữa trên                 1/4   25.0%     1/4   25.0%
        3. Sát vách                13/24   54.2%    5/12   41.7%
        4. Cửa lò                      0    0.0%       0    0.0%
        5. Nóc lò                   5/12   41.7%    7/12   58.3%
        -  Cuối lò (not listed)        0    0.0%       0    0.0%
        Gets fewer than 2          11/24   45.8%    5/12   41.7%
        Gets nothing                   0    0.0%       0    0.0%
      """)
    expect printed.contains("""
      With straight turns:
        Workshop  Envies  Grounds   Of its  It gets       Neighbor gets
        Lan       Hương   possible  top 2   7/12 (0.58)   3/4 (0.75)

      """)
    expect run_command("village --drawn Lan Hương Bình Tuấn").stdout.starts_with("""
      WITH STRAIGHT TURNS
      Round 1
        Lan takes Giữa dưới
        Hương takes Giữa trên
        Bình takes Cửa lò
        Tuấn stops with 0 of 1
      Round 2
        Lan takes Sát vách
        Hương takes Nóc lò
        Bình stops with 1 of 2
      """)
    expect run_command("village --brief").stdout == brief(sheet.read(example_village))
  })
}

test "a wrong command line or a missing file exits with 2" with scenarios {
  with_tool(() => {
    expect run_command("absent")
      == CommandResult { exit_code: 2, stderr: "kiln-lots: absent: no such file or folder\n" }
    expect run_command("").exit_code == 2
    expect run_command("--help").stdout.contains("too tall for:")
  })
}

// Sheets that are refused.

test "a mistake in the sheet exits with 1, and prints no odds" with scenarios {
  with_tool(() => {
    expect run_command("-", input: "{alone}too tall for: Nóc lò") == CommandResult {
      exit_code: 1,
      stderr: "kiln-lots: line 5: the kiln has no position called \"Nóc lò\"\n",
    }

    expect run_command("legacy")
      == CommandResult { exit_code: 1, stderr: "kiln-lots: the sheet has to be saved as UTF-8\n" }
  })
}

test "a mistake's message says what's wrong with the line" with scenarios {
  lan = "positions: a, b\n\nworkshop: Lan\nneeds: 1\nprefers: a\n\n"
  nine = List.filled_by(9, at => "\nworkshop: Tổ {at + 1}\nneeds: 1\nprefers: a\n").join("")
  (input, message) = each<(Text, Text)>(
    ("{lan}positions: c\n", `line 7: "positions:" was already given`),
    (
      "{lan}workshop: Bình prot\u{200b}ected: yes\nneeds: 1\nprefers: a\n",
      `line 7: a workshop's name can't contain "protected", which goes on a line of its own`,
    ),
    (
      "{lan}workshop: Bình too tall for: a\nneeds: 1\nprefers: a\n",
      `line 7: "too tall for:" has to be on a line of its own`,
    ),
    ("positions: a\n{nine}", "line 35: at most 8 workshops can draw lots"),
  )
  with_tool(() => {
    expect run_command(each("-", "- --brief"), input: input)
      == CommandResult { exit_code: 1, stderr: "kiln-lots: {message}\n" }
  })
}

test "a mistake in the sheet is reported in the same way with --brief" with scenarios {
  with_tool(() => {
    input = "positions: Cửa lò, Giữa\n\nworkshop: Lan\nneeds: 1\nprefers: Nóc lò\n"
    expect run_command("- --brief", input: input) == CommandResult {
      exit_code: 1,
      stderr: "kiln-lots: line 5: the kiln has no position called \"Nóc lò\"\n",
    }
  })
}

test "a mistake in the sheet is reported before one in the draw" with scenarios {
  with_tool(() => {
    expect run_command("- --drawn Mai", input: "{alone}protected: maybe\n")
      == CommandResult { exit_code: 1, stderr: "kiln-lots: line 5: expected \"yes\" or \"no\"\n" }
  })
}

test "a limit above its workshop's line doesn't go to the workshop before" with scenarios {
  input = """
    positions: Nóc, Giữa

    workshop: Lan
    needs: 1
    prefers: Giữa, Nóc

    too tall for: Nóc
    workshop: Bình
    needs: 1
    prefers: Nóc, Giữa
    """
  with_tool(() => expect_refused(input, "--drawn Bình Lan", line: 7))
}

test "a limit that's left behind by a commented-out workshop goes to nobody" with scenarios {
  tuan = "workshop: Tuấn\nneeds: 1\nprefers: Giữa dưới, Cửa lò"
  input = example_village.replace(tuan, "# " + tuan.replace("\n", "\n# "))
  with_tool(() => expect_refused(input, "--brief", line: 20))
}

test "a # can't hide part of the sheet, or add to it" with scenarios {
  lan = "\n\nworkshop: Lan\nneeds: 1\nprefers:"
  (input, line) = each(
    ("positions: Giữa, Giữa #2{lan} Giữa #2, Giữa\ntoo tall for: Giữa\n#2\n", 1),
    ("positions: a, b # front, back{lan} a\n", 1),
    ("positions: A, B{lan} A, B\n# big jars too tall for: A\n", 6),
  )
  with_tool(() => expect_refused(input, "--drawn Lan", line))
}

test "a decimal comma doesn't make two shelves of one" with scenarios {
  wishes = "needs: 1\nprefers: Kệ 1,5 m\n"
  input = "positions: Kệ 1,5 m\n\nworkshop: Lan\n{wishes}\nworkshop: Bình\n{wishes}"
  with_tool(() => expect_refused(input, "--brief", line: 1))
}

test "an invisible character doesn't make two shelves of one" with scenarios {
  input = "positions: A, A\u{200b}\n\nworkshop: Lan\nneeds: 1\nprefers: A\n"
    + "\nworkshop: Bình\nneeds: 1\nprefers: A\u{200b}\n"
  with_tool(() => expect_refused(input, "--drawn Lan Bình", line: 1))
}

// Sheets that come close to those mistakes, and are accepted.

test "other commas, comments and blank lines are read as usual" with scenarios {
  input = """
    # Firing #3, in March
    positions: Kệ 1,Kệ 2, Kệ 1.5 m


    workshop: Lan
    # small bowls this time
    needs: 2
    prefers: Kệ 1,Kệ 2,Kệ 1.5 m
    # too tall for: Kệ 1

    # workshop: Tuấn
    # needs: 1
    # prefers: Kệ 1
    # protected: yes

    workshop: Tổ 1,2
    needs: 2
    prefers: Kệ 1, Kệ 1.5 m, Kệ 2
    # big jars, too tall for the second shelf
    too tall for: Kệ 2


    """
  stdout = """
    HOW OFTEN, IN TEN FIRINGS

    Workshop  Needs  Top choice  Nothing  Short, straight  Short, back-and-forth
    Lan       2      5 in 10     never    5 in 10          never
    Tổ 1,2    2      5 in 10     never    5 in 10          always

    The better way for each workshop, by its own ranking:
      Lan     back-and-forth
      Tổ 1,2  straight

    """
  with_tool(() => {
    expect run_command("- --brief", input: input) == CommandResult { stdout }
  })
}

test "names that look the same match, and are printed as they were declared" with scenarios {
  input = """
    positions: Đáy, Dáy, Giữa, Nóc lò

    workshop: Đức
    needs: 2
    prefers: Nóc lò, \u{d0}áy, Giữa\u{200b}
    too tall for: Nóc \u{200b} lò

    workshop: Lan
    needs: 2
    prefers: \u{f0}áy, Gi\u{ad}ữa, Dáy, Nóc lò
    """
  stdout = """
    WITH STRAIGHT TURNS
    Round 1
      Đức takes Đáy
      Lan takes Giữa
    Round 2
      Đức stops with 1 of 2
      Lan takes Dáy

    Position  Workshop
    Đáy       Đức
    Dáy       Lan
    Giữa      Lan
    Nóc lò    (empty)

    WITH BACK-AND-FORTH TURNS
    Round 1
      Đức takes Đáy
      Lan takes Giữa
    Round 2
      Lan takes Dáy
      Đức stops with 1 of 2

    Position  Workshop
    Đáy       Đức
    Dáy       Lan
    Giữa      Lan
    Nóc lò    (empty)

    """
  with_tool(() => {
    expect run_command("- --drawn \u{d0}ức Lan\u{200b}", input: input) == CommandResult { stdout }
  })
}

// The option --drawn.

test "--drawn plays out the draw in place of the report" with scenarios {
  with_tool(() => {
    expect run_command("protected --drawn LAN hương Bình Tuấn")
      == CommandResult { stdout: draw_report(sheet.read(protected_village), [0, 2, 1, 3]) }
  })
}

test "--drawn works with nobody protected, and spells names as the sheet does" with scenarios {
  input = """
    positions: a, b, c, d, e

    workshop: Lan
    needs: 2
    prefers: a, b, c, d

    workshop: Bà Tư
    needs: 3
    prefers: a, b, c, d
    protected: no

    workshop: Mai
    needs: 1
    prefers:
    """
  stdout = """
    WITH STRAIGHT TURNS
    Round 1
      Bà Tư takes a
      Mai stops with 0 of 1
      Lan takes b
    Round 2
      Bà Tư takes c
      Lan takes d
    Round 3
      Bà Tư stops with 2 of 3

    Position  Workshop
    a         Bà Tư
    b         Lan
    c         Bà Tư
    d         Lan
    e         (empty)

    WITH BACK-AND-FORTH TURNS
    Round 1
      Bà Tư takes a
      Mai stops with 0 of 1
      Lan takes b
    Round 2
      Lan takes c
      Bà Tư takes d
    Round 3
      Bà Tư stops with 2 of 3

    Position  Workshop
    a         Bà Tư
    b         Lan
    c         Lan
    d         Bà Tư
    e         (empty)

    """
  with_tool(() => {
    expect run_command("- --drawn 'bà  tư' Mai Lan", input: input) == CommandResult { stdout }
  })
}

test "a workshop's name can begin with a dash" with scenarios {
  with_tool(() => {
    input = alone.replace("Lan", "-Lan")
    expect run_command("- --drawn -Lan", input: input).stdout.contains("  -Lan takes a\n")
  })
}

test "a workshop called --brief can be drawn, after --" with scenarios {
  with_tool(() => {
    input = alone.replace("Lan", "--brief")
    expect run_command("- --drawn -- --brief", input: input).stdout.contains("  --brief takes a\n")
  })
}

test "a draw that doesn't name each workshop once exits with 2, and prints nothing" with scenarios {
  (names, message) = each(
    ("Bình Lan Hương", `"Tuấn" was left out`),
    ("", `"Lan" was left out`),
    ("Lan Mai Lan", `the sheet has no workshop called "Mai"`),
    ("Lan Lan Mai", `"Lan" is named twice`),
    ("Lan LAN", `"Lan" is named twice, the second time as "LAN"`),
  )
  with_tool(() => {
    expect run_command("protected --drawn {names}")
      == CommandResult { exit_code: 2, stderr: "kiln-lots: --drawn: {message}\n" }
  })
}

test "a workshop can't be drawn again under a name that looks the same" with scenarios {
  input = "positions: a, b\n\nworkshop: Lan\nneeds: 1\nprefers: a\n"
    + "\nworkshop: Đức\nneeds: 1\nprefers: b\n"
  stderr = "kiln-lots: --drawn: \"Đức\" is named twice, the second time as \"\u{f0}ức\"\n"
  with_tool(() => {
    expect run_command("- --drawn Đức \u{f0}ức Mai", input: input)
      == CommandResult { exit_code: 2, stderr }
  })
}

test "names without --drawn are a wrong command line, whatever the sheet has" with scenarios {
  with_tool(() => {
    refused = run_command(each("alone Lan", "legacy Lan", "alone --drwan Lan"))
    expect refused.exit_code == 2 and refused.stdout == "" and refused.stderr.contains("--drawn")
  })
}

// The option --brief.

test "--brief prints the page in place of the report, before the sheet or after it" with scenarios {
  with_tool(() => {
    command = each("protected --brief", "--brief protected", "- --brief", "--brief -")
    expect run_command(command, input: protected_village)
      == CommandResult { stdout: brief(sheet.read(protected_village)) }
  })
}

test "--brief with --drawn is a wrong command line, whatever the sheet has" with scenarios {
  command = each(
    "alone --brief --drawn Lan",
    "alone --drawn Lan --brief",
    "--brief alone --drawn",
    "legacy --brief --drawn Lan",
    "absent --brief --drawn Lan",
  )
  with_tool(() => {
    expect run_command(command) == CommandResult {
      exit_code: 2,
      stderr: "kiln-lots: --brief and --drawn can't be used together (see --help)\n",
    }
  })
}

test "--brief takes no names" with scenarios {
  with_tool(() => {
    refused = run_command("alone --brief Lan")
    expect refused.exit_code == 2 and refused.stdout == ""
  })
}
