// These tests run the real main on a simulated machine.
import server/scenarios { CommandResult, read_file, run_command, write_file }

fn with_tool(scene: fn()) { scenarios.run(main, autostart: false, scene) }

test "it prints the results, and saves the picture where it's told to" with scenarios {
  tournament = Tournament.play(Canal.from_seed(7))
  with_tool(() => {
    expect run_command("--seed 7 --out seven.svg") == CommandResult { stdout: report(tournament) }
    expect read_file("seven.svg") == poster.svg(tournament, 7)
    expect read_file("ferry.svg") is none

    expect run_command("--seed 7").exit_code == 0
    expect read_file("ferry.svg") == read_file("seven.svg")
  })
}

test "a seed has to be a whole number" with scenarios {
  with_tool(() => {
    expect run_command("--seed soon").exit_code == 2
    expect read_file("ferry.svg") is none
    expect run_command("--help").stdout.contains("usage")
  })
}

test "it says so if the picture can't be saved" with scenarios {
  with_tool(() => {
    expect run_command("--out nowhere/a.svg") == CommandResult {
      exit_code: 1,
      stderr: "ferry: \"nowhere/a.svg\": no such file or folder\n",
    }
  })
}

fn expect_report(arguments: Str, guests: Str, printed: Str) {
  with_tool(() => {
    write_file("guests.txt", guests)
    expect run_command(arguments) == CommandResult { stdout: printed }
    expect read_file("ferry.svg") is not none
  })
}

// A refusal prints no report, and leaves the last picture and the guests' file alone.
fn expect_refusal(arguments: Str, guests: Str, exit_code: u8, message: Str) {
  with_tool(() => {
    write_file("guests.txt", guests)
    write_file("ferry.svg", "the last picture")
    expect run_command(arguments) == CommandResult { exit_code, stderr: "ferry: {message}\n" }
    expect read_file("ferry.svg") == "the last picture" and read_file("guests.txt") == guests
  })
}

const adjoa: Str = """
  # My first entry
  guest Adjoa, who waits for a fresh rival
  ask mother when to-go < 1600 and rival-jaw > 5
  ask roof when to-go < 3000
  pull when owed > 0
  rest when jaw < 8 and to-go > 900

  """

test "a guest plays the eight, and has her row" with scenarios {
  expect_report("--guests guests.txt", adjoa, """
                                                        Won  Drawn  Lost  Points
    1  Comfort, who asks after your mother at the dock   13      1     2      27
    2  Adjoa, who waits for a fresh rival                 9      2     5      20
    3  Fatou, who does everything on schedule             8      3     5      19
    3  Philomena, who saves herself for later             9      1     6      19
    5  Yaa, who asks when the current is hers             8      1     7      17
    6  Ngozi, who returns every question                  8      0     8      16
    7  Zainab, who turns sociable when losing             5      1    10      11
    8  Akosua, who never speaks                           4      1    11       9
    9  Bisi, who asks everything at once                  3      0    13       6

    Comfort (north bank) against Zainab (south bank), with 6 changes of lead
       0  The ladies take their ropes. The ferry is ready.
       0  Nothing is said.
       1  The ferry inclines toward Comfort.
       8  The ferry now favors Zainab.
      15  The ferry has gone back to Comfort.
      16  Zainab consults Comfort about the weather.
      18  Her knee expects rain.
      19  Zainab inquires about Comfort's roof.
      21  A man has seen the roof.
      22  On reflection, the ferry prefers Zainab.
      25  The conversation lapses. The ferry has entered a field.
      27  The ferry has rejoined the canal.
      29  Zainab asks after Comfort's mother. Comfort has the ferry for the time being.
      31  Her mother is well. The ferry has entered a field.
      33  The ferry has rejoined the canal.
      36  Comfort asks after Zainab's mother. The ferry now favors Zainab.
      38  Her mother is well, and watching.
      42  The ferry has gone back to Comfort.
      43  The ferry has docked on Comfort's side, by 2.95 m.
      43  The ladies are thanked.

    """)
}

test "a file without guests plays the eight" with scenarios {
  tournament = Tournament.play(Canal.from_seed(388))
  with_tool(() => {
    write_file("guests.txt", "# Nobody yet\n\n")
    expect run_command("--guests guests.txt") == CommandResult { stdout: report(tournament) }
    expect read_file("ferry.svg") == poster.svg(tournament, 388)
  })
}

test "the first bad line is reported" with scenarios {
  expect_refusal(
    "--guests guests.txt",
    "# A slip\nguest Adjoa, who pries\n\nrest when jaw < 6\nask salary when lead < 0\nshove\n",
    2,
    "line 5: expected weather, roof or mother, but found \"salary\"",
  )
}

test "a guest can't take another woman's name" with scenarios {
  guests = "guest Adjoa, who pulls\npull\nguest Comfort, who is an impostor\nrest\n"
  expect_refusal("--guests guests.txt", guests, 2, "line 3: another woman has that name")
}

test "it says so if the guests can't be read" with scenarios {
  expect_refusal("--guests missing.txt", adjoa, 1, "\"missing.txt\": no such file or folder")
}

test "the picture isn't saved over the guests" with scenarios {
  arguments = "--guests guests.txt --out ./guests.txt"
  expect_refusal(arguments, adjoa, 2, "the picture would replace the guests' file")
}
