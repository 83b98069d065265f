// These tests run the real main on a simulated machine.
import server/scenarios { CommandResult, read_file, run_command, write_file }
import ./viewer { Shape, find, only, texts }

fn with_tool(scene: fn()) { scenarios.run(main, autostart: false, scene) }

test "it prints the results, and saves the picture where it's told to" with scenarios {
  tournament = Tournament.play(Canal.from_seed(7))
  with_tool(() => {
    expect run_command("--seed 7 --out seven.svg") == CommandResult { stdout: report(tournament) }
    expect read_file("seven.svg") == poster.svg(tournament, 7)
    expect read_file("ferry.svg") is none

    expect run_command("--seed 7").exit_code == 0
    expect read_file("ferry.svg") == read_file("seven.svg")
  })
}

test "a seed has to be a whole number" with scenarios {
  with_tool(() => {
    expect run_command("--seed soon").exit_code == 2
    expect read_file("ferry.svg") is none
    expect run_command("--help").stdout.contains("usage")
  })
}

test "it says so if the picture can't be saved" with scenarios {
  with_tool(() => {
    expect run_command("--out nowhere/a.svg") == CommandResult {
      exit_code: 1,
      stderr: "ferry: \"nowhere/a.svg\": no such file or folder\n",
    }
  })
}

// Returns the picture that was saved with the report.
fn picture_for(arguments: Str, guests: Str, printed: Str) -> Text {
  var picture = ""
  with_tool(() => {
    write_file("guests.txt", guests)
    expect run_command(arguments) == CommandResult { stdout: printed }
    picture = read_file("ferry.svg") else panic("there's no picture")
  })

  picture
}

fn expect_report(arguments: Str, guests: Str, printed: Str) {
  _ = picture_for(arguments, guests, printed)
}

// A refusal prints no report, and leaves the last picture and the guests' file alone.
fn expect_refusal(arguments: Str, guests: Str, exit_code: u8, message: Str) {
  with_tool(() => {
    write_file("guests.txt", guests)
    write_file("ferry.svg", "the last picture")
    expect run_command(arguments) == CommandResult { exit_code, stderr: "ferry: {message}\n" }
    expect read_file("ferry.svg") == "the last picture" and read_file("guests.txt") == guests
  })
}

const adjoa: Str = """
  # My first entry
  guest Adjoa, who waits for a fresh rival
  ask mother when to-go < 1600 and rival-jaw > 5
  ask roof when to-go < 3000
  pull when owed > 0
  rest when jaw < 8 and to-go > 900

  """

test "a guest plays the eight, and has her row" with scenarios {
  expect_report("--guests guests.txt", adjoa, """
                                                        Won  Drawn  Lost  Points
    1  Comfort, who asks after your mother at the dock   13      1     2      27
    2  Adjoa, who waits for a fresh rival                 9      2     5      20
    3  Fatou, who does everything on schedule             8      3     5      19
    3  Philomena, who saves herself for later             9      1     6      19
    5  Yaa, who asks when the current is hers             8      1     7      17
    6  Ngozi, who returns every question                  8      0     8      16
    7  Zainab, who turns sociable when losing             5      1    10      11
    8  Akosua, who never speaks                           4      1    11       9
    9  Bisi, who asks everything at once                  3      0    13       6

    Comfort (north bank) against Zainab (south bank), with 6 changes of lead
       0  The ladies take their ropes. The ferry is ready.
       0  Nothing is said.
       1  The ferry inclines toward Comfort.
       8  The ferry now favors Zainab.
      15  The ferry has gone back to Comfort.
      16  Zainab consults Comfort about the weather.
      18  Her knee expects rain.
      19  Zainab inquires about Comfort's roof.
      21  A man has seen the roof.
      22  On reflection, the ferry prefers Zainab.
      25  The conversation lapses. The ferry has entered a field.
      27  The ferry has rejoined the canal.
      29  Zainab asks after Comfort's mother. Comfort has the ferry for the time being.
      31  Her mother is well. The ferry has entered a field.
      33  The ferry has rejoined the canal.
      36  Comfort asks after Zainab's mother. The ferry now favors Zainab.
      38  Her mother is well, and watching.
      42  The ferry has gone back to Comfort.
      43  The ferry has docked on Comfort's side, by 2.95 m.
      43  The ladies are thanked.

    """)
}

test "a file without guests plays the eight" with scenarios {
  tournament = Tournament.play(Canal.from_seed(388))
  with_tool(() => {
    write_file("guests.txt", "# Nobody yet\n\n")
    expect run_command("--guests guests.txt") == CommandResult { stdout: report(tournament) }
    expect read_file("ferry.svg") == poster.svg(tournament, 388)
  })
}

test "the first bad line is reported" with scenarios {
  expect_refusal(
    "--guests guests.txt",
    "# A slip\nguest Adjoa, who pries\n\nrest when jaw < 6\nask salary when lead < 0\nshove\n",
    2,
    "line 5: expected weather, roof or mother, but found \"salary\"",
  )
}

test "a guest can't take another woman's name" with scenarios {
  guests = "guest Adjoa, who pulls\npull\nguest Comfort, who is an impostor\nrest\n"
  expect_refusal("--guests guests.txt", guests, 2, "line 3: another woman has that name")
}

test "it says so if the guests can't be read" with scenarios {
  expect_refusal("--guests missing.txt", adjoa, 1, "\"missing.txt\": no such file or folder")
}

test "the picture isn't saved over the guests" with scenarios {
  arguments = "--guests guests.txt --out ./guests.txt"
  expect_refusal(arguments, adjoa, 2, "the picture would replace the guests' file")
}

test "one of the eight can be followed, with no guests" with scenarios {
  expect_report(
    "--seed 0 --follow Akosua",
    "",
    """
                                                          Won  Drawn  Lost  Points
      1  Ngozi, who returns every question                  9      0     5      18
      1  Fatou, who does everything on schedule             8      2     4      18
      3  Yaa, who asks when the current is hers             8      1     5      17
      4  Comfort, who asks after your mother at the dock    7      2     5      16
      4  Philomena, who saves herself for later             7      2     5      16
      6  Zainab, who turns sociable when losing             7      1     6      15
      7  Akosua, who never speaks                           5      0     9      10
      8  Bisi, who asks everything at once                  1      0    13       2

      Akosua against Comfort: north won, south lost
      Akosua against Bisi: north won, south lost
      Akosua against Ngozi: north won, south lost
      Akosua against Fatou: north won, south lost
      Akosua against Zainab: north lost, south won
      Akosua against Philomena: north lost, south lost
      Akosua against Yaa: north lost, south lost

      Zainab (north bank) against Akosua (south bank), with 6 changes of lead
         0  The ladies take their ropes. The ferry is ready.
         0  Nothing is said.
         1  The ferry inclines toward Akosua.
         7  The ferry now favors Zainab.
         8  The ferry has gone back to Akosua.
        10  Zainab consults Akosua about the weather.
        12  Rain is indicated.
        14  On reflection, the ferry prefers Zainab.
        15  The conversation lapses.
        21  Akosua has the ferry for the time being.
        22  Zainab inquires about Akosua's roof.
        24  The roof has a hole.
        26  Zainab asks after Akosua's mother.
        28  Her mother appears to be well.
        31  The ferry now favors Zainab.
        33  There is a companionable silence.
        38  The ferry has gone back to Akosua.
        39  The ferry has docked on Akosua's side, by 2.20 m.
        39  The ladies are thanked.

      """,
  )
}

test "a followed guest has her results listed, and her own match replayed" with scenarios {
  expect_report("--guests guests.txt --follow Adjoa", adjoa, """
                                                        Won  Drawn  Lost  Points
    1  Comfort, who asks after your mother at the dock   13      1     2      27
    2  Adjoa, who waits for a fresh rival                 9      2     5      20
    3  Fatou, who does everything on schedule             8      3     5      19
    3  Philomena, who saves herself for later             9      1     6      19
    5  Yaa, who asks when the current is hers             8      1     7      17
    6  Ngozi, who returns every question                  8      0     8      16
    7  Zainab, who turns sociable when losing             5      1    10      11
    8  Akosua, who never speaks                           4      1    11       9
    9  Bisi, who asks everything at once                  3      0    13       6

    Adjoa against Akosua: north drew, south won
    Adjoa against Comfort: north lost, south lost
    Adjoa against Bisi: north won, south won
    Adjoa against Ngozi: north lost, south lost
    Adjoa against Fatou: north drew, south won
    Adjoa against Zainab: north won, south won
    Adjoa against Philomena: north won, south lost
    Adjoa against Yaa: north won, south won

    Adjoa (north bank) against Zainab (south bank), with 6 changes of lead
       0  The ladies take their ropes. The ferry is ready.
       0  Nothing is said.
       1  The ferry inclines toward Adjoa.
       7  The ferry now favors Zainab.
      14  The ferry has gone back to Adjoa.
      15  Zainab consults Adjoa about the weather.
      17  Rain is possible.
      18  Zainab inquires about Adjoa's roof.
      20  The roof is holding.
      22  On reflection, the ferry prefers Zainab.
      24  The conversation lapses.
      29  Both ladies ask at once. Adjoa has the ferry for the time being.
      31  Both answer in full. Neither is listening.
      32  The ferry has entered a field.
      33  Her mother is well.
      35  Adjoa asks after Zainab's mother. The ferry has rejoined the canal.
      37  Her mother is well, and watching.
      38  The ferry now favors Zainab.
      42  There is a companionable silence. The ferry has gone back to Adjoa.
      43  The ferry has docked on Adjoa's side, by 1.23 m.
      43  The ladies are thanked.

    """)
}

test "an unknown name to follow is refused, with the list of entrants" with scenarios {
  name = each("Adjoa", "efua")
  expect_refusal(
    "--guests guests.txt --follow {name}",
    "guest Efua, who has studied Comfort\nask mother when to-go < 1501\nrest when jaw < 6 and to-go > 900\n",
    2,
    "nobody is called \"{name}\". The entrants are Akosua, Comfort, Bisi, Ngozi, Fatou, Zainab, Philomena, Yaa, Efua",
  )
}

test "a guest who has studied Comfort ties with her, and is listed after her" with scenarios {
  guests = """
    guest Efua, who has studied Comfort
    ask mother when to-go < 1501
    rest when jaw < 6 and to-go > 900

    """

  expect_report("--seed 56 --guests guests.txt --follow Efua", guests, """
                                                        Won  Drawn  Lost  Points
    1  Comfort, who asks after your mother at the dock   10      2     4      22
    1  Philomena, who saves herself for later            10      2     4      22
    1  Efua, who has studied Comfort                     10      2     4      22
    4  Yaa, who asks when the current is hers             5      8     3      18
    5  Zainab, who turns sociable when losing             7      2     7      16
    6  Fatou, who does everything on schedule             6      3     7      15
    7  Ngozi, who returns every question                  4      3     9      11
    8  Akosua, who never speaks                           5      0    11      10
    9  Bisi, who asks everything at once                  4      0    12       8

    Efua against Akosua: north won, south won
    Efua against Comfort: north lost, south won
    Efua against Bisi: north won, south won
    Efua against Ngozi: north won, south won
    Efua against Fatou: north drew, south won
    Efua against Zainab: north won, south lost
    Efua against Philomena: north won, south lost
    Efua against Yaa: north drew, south lost

    Efua (north bank) against Bisi (south bank), with 6 changes of lead
       0  The ladies take their ropes. The ferry is ready.
       0  Bisi consults Efua about the weather.
       1  The ferry inclines toward Efua.
       2  Rain is possible.
       3  Bisi inquires about Efua's roof.
       4  The ferry now favors Bisi.
       5  The roof is holding.
       7  Bisi asks after Efua's mother.
       9  Her mother is well.
      14  Nothing is said.
      16  The ferry has gone back to Efua.
      23  On reflection, the ferry prefers Bisi.
      31  Efua has the ferry for the time being.
      37  Efua asks after Bisi's mother. The ferry now favors Bisi.
      39  Her mother is well, and engaged.
      42  The ferry has gone back to Efua.
      43  The ferry has docked on Efua's side, by 2.63 m.
      43  The ladies are thanked.

    """)
}

test "four guests play, and a followed woman's match can last until dusk" with scenarios {
  guests = """
    guest Nkechi, who only came to watch
    rest

    guest Adébísí, who thinks <twice> & then rests
      rest when jaw < 12
      ask weather

    guest Oluwafunmike, who reads the water
    ask mother when current > 100 and lead < -50
    ask roof when beat = 20
    ask weather when current < -299
    rest when jaw = 0

    guest Wanjiru, who just pulls

    """

  expect_report("--seed 3 --guests guests.txt --follow Nkechi", guests, """
                                                         Won  Drawn  Lost  Points
     1  Comfort, who asks after your mother at the dock   15      6     1      36
     2  Fatou, who does everything on schedule            15      2     5      32
     2  Philomena, who saves herself for later            15      2     5      32
     4  Akosua, who never speaks                          14      0     8      28
     5  Ngozi, who returns every question                 10      3     9      23
     5  Yaa, who asks when the current is hers             8      7     7      23
     7  Zainab, who turns sociable when losing             9      2    11      20
     8  Bisi, who asks everything at once                  8      2    12      18
     9  Nkechi, who only came to watch                     0     16     6      16
     9  Adébísí, who thinks <twice> & then rests           7      2    13      16
    11  Oluwafunmike, who reads the water                  3      4    15      10
    11  Wanjiru, who just pulls                            3      4    15      10

    Nkechi against Akosua: north lost, south lost
    Nkechi against Comfort: north drew, south drew
    Nkechi against Bisi: north drew, south drew
    Nkechi against Ngozi: north drew, south drew
    Nkechi against Fatou: north lost, south lost
    Nkechi against Zainab: north drew, south drew
    Nkechi against Philomena: north lost, south lost
    Nkechi against Yaa: north drew, south drew
    Nkechi against Adébísí: north drew, south drew
    Nkechi against Oluwafunmike: north drew, south drew
    Nkechi against Wanjiru: north drew, south drew

    Bisi (north bank) against Nkechi (south bank), with 1 change of lead
       0  The ladies take their ropes. The ferry is ready.
       0  Bisi consults Nkechi about the weather.
       1  The ferry inclines toward Nkechi.
       2  Rain is possible. The ferry now favors Bisi.
       3  Bisi inquires about Nkechi's roof.
       5  The roof is holding.
       7  Bisi asks after Nkechi's mother.
       8  The ferry has entered a field.
       9  Her mother is well.
      11  The ferry has rejoined the canal.
      14  Nothing is said.
      26  The ferry has entered a field.
      28  The ferry has rejoined the canal.
      34  The ferry has entered a field.
      37  The ferry has rejoined the canal.
      48  The ferry has entered a field.
      50  The ferry has rejoined the canal.
      59  The ferry has entered a field.
      61  The ferry has rejoined the canal.
      69  The ferry has entered a field.
      72  It is too dark to continue. It is a draw.
      72  The ladies are thanked.

    """)
}

const adjoa_on_her_roof: Str = """
  guest Adjoa, who waits for a fresh rival
  answer roof: The roof has left. | It was a good roof. | The wind thought so too. | We have the sky now.
  ask mother when to-go < 1600 and rival-jaw > 5
  ask roof when to-go < 3000
  pull when owed > 0
  rest when jaw < 8 and to-go > 900

  """

test "a guest's own gist takes the place of the usual one" with scenarios {
  expect_report("--guests guests.txt --follow Adjoa", adjoa_on_her_roof, """
                                                        Won  Drawn  Lost  Points
    1  Comfort, who asks after your mother at the dock   13      1     2      27
    2  Adjoa, who waits for a fresh rival                 9      2     5      20
    3  Fatou, who does everything on schedule             8      3     5      19
    3  Philomena, who saves herself for later             9      1     6      19
    5  Yaa, who asks when the current is hers             8      1     7      17
    6  Ngozi, who returns every question                  8      0     8      16
    7  Zainab, who turns sociable when losing             5      1    10      11
    8  Akosua, who never speaks                           4      1    11       9
    9  Bisi, who asks everything at once                  3      0    13       6

    Adjoa against Akosua: north drew, south won
    Adjoa against Comfort: north lost, south lost
    Adjoa against Bisi: north won, south won
    Adjoa against Ngozi: north lost, south lost
    Adjoa against Fatou: north drew, south won
    Adjoa against Zainab: north won, south won
    Adjoa against Philomena: north won, south lost
    Adjoa against Yaa: north won, south won

    Adjoa (north bank) against Zainab (south bank), with 6 changes of lead
       0  The ladies take their ropes. The ferry is ready.
       0  Nothing is said.
       1  The ferry inclines toward Adjoa.
       7  The ferry now favors Zainab.
      14  The ferry has gone back to Adjoa.
      15  Zainab consults Adjoa about the weather.
      17  Rain is possible.
      18  Zainab inquires about Adjoa's roof.
      20  The roof has left.
      22  On reflection, the ferry prefers Zainab.
      24  The conversation lapses.
      29  Both ladies ask at once. Adjoa has the ferry for the time being.
      31  Both answer in full. Neither is listening.
      32  The ferry has entered a field.
      33  Her mother is well.
      35  Adjoa asks after Zainab's mother. The ferry has rejoined the canal.
      37  Her mother is well, and watching.
      38  The ferry now favors Zainab.
      42  There is a companionable silence. The ferry has gone back to Adjoa.
      43  The ferry has docked on Adjoa's side, by 1.23 m.
      43  The ladies are thanked.

    """)
}

test "she says her parts in her bubble, on the beats after she's asked" with scenarios {
  with_tool(() => {
    write_file("guests.txt", adjoa_on_her_roof)
    expect run_command("--guests guests.txt --follow Adjoa").exit_code == 0
    picture = read_file("ferry.svg") else panic("there's no picture")

    // The match has 43 beats, with two frames before it and four after.
    shapes = viewer.read(picture, 49)
    shown = ["south", "north", "talk"].map(name => find(shapes, name, "text"))
    expect [20, 21, 22, 23].map(frame => shown.map(lines => texts(lines, frame))) == [
      [["Did you get your roof seen to?"], [], ["Zainab inquires about Adjoa's roof."]],
      [[], ["It was a good roof."], ["Zainab inquires about Adjoa's roof."]],
      [[], ["The wind thought so too."], ["The roof has left."]],
      [[], ["We have the sky now."], ["The roof has left."]],
    ]
  })
}

test "an answer may stand among her rules, and her other answers are the usual ones"
    with scenarios {
  guests = [
    "guest Adjoa, who waits for a fresh rival\n",
    "ask mother when to-go < 1600 and rival-jaw > 5\n",
    "  answer mother:Her mother is <mayor> & well: née.|She is well.|She stood for mayor.|Nobody dared to vote for the goat.|It was #1 in the polls.  \n",
    "ask roof when to-go < 3000\n",
    "pull when owed > 0\n",
    "answer weather:   Her hat expects rain.   |  My hat says so.  |  It is a serious hat.\n",
    "rest when jaw < 8 and to-go > 900\n",
  ]

  expect_report("--guests guests.txt --follow Adjoa", guests.join(""), """
                                                        Won  Drawn  Lost  Points
    1  Comfort, who asks after your mother at the dock   13      1     2      27
    2  Adjoa, who waits for a fresh rival                 9      2     5      20
    3  Fatou, who does everything on schedule             8      3     5      19
    3  Philomena, who saves herself for later             9      1     6      19
    5  Yaa, who asks when the current is hers             8      1     7      17
    6  Ngozi, who returns every question                  8      0     8      16
    7  Zainab, who turns sociable when losing             5      1    10      11
    8  Akosua, who never speaks                           4      1    11       9
    9  Bisi, who asks everything at once                  3      0    13       6

    Adjoa against Akosua: north drew, south won
    Adjoa against Comfort: north lost, south lost
    Adjoa against Bisi: north won, south won
    Adjoa against Ngozi: north lost, south lost
    Adjoa against Fatou: north drew, south won
    Adjoa against Zainab: north won, south won
    Adjoa against Philomena: north won, south lost
    Adjoa against Yaa: north won, south won

    Adjoa (north bank) against Zainab (south bank), with 6 changes of lead
       0  The ladies take their ropes. The ferry is ready.
       0  Nothing is said.
       1  The ferry inclines toward Adjoa.
       7  The ferry now favors Zainab.
      14  The ferry has gone back to Adjoa.
      15  Zainab consults Adjoa about the weather.
      17  Her hat expects rain.
      18  Zainab inquires about Adjoa's roof.
      20  The roof is holding.
      22  On reflection, the ferry prefers Zainab.
      24  The conversation lapses.
      29  Both ladies ask at once. Adjoa has the ferry for the time being.
      31  Both answer in full. Neither is listening.
      32  The ferry has entered a field.
      33  Her mother is <mayor> & well: née.
      35  Adjoa asks after Zainab's mother. The ferry has rejoined the canal.
      37  Her mother is well, and watching.
      38  The ferry now favors Zainab.
      42  There is a companionable silence. The ferry has gone back to Adjoa.
      43  The ferry has docked on Adjoa's side, by 1.23 m.
      43  The ladies are thanked.

    """)
}

test "each of two guests has her own answers, and not the other's" with scenarios {
  guests = """
    guest Efua, who opens with the weather
    ask weather when beat > 3
    ask roof when beat > 14
    rest when jaw < 7
    answer weather: Efua has ordered sun. | I have ordered sun. | It is coming by ferry.
    answer roof: Efua has two roofs. | I have two. | One is for best. | It stays indoors.

    guest Nkechi, who lets you go first
    answer weather: Nkechi blames the moon. | It is the moon. | I have written to it.
    ask weather when beat > 9
    ask roof when beat > 22
    rest when jaw < 7

    """

  expect_report("--seed 17 --guests guests.txt --follow Nkechi", guests, """
                                                        Won  Drawn  Lost  Points
    1  Akosua, who never speaks                          11      0     7      22
    2  Comfort, who asks after your mother at the dock    9      3     6      21
    3  Yaa, who asks when the current is hers            10      0     8      20
    4  Ngozi, who returns every question                  9      1     8      19
    5  Fatou, who does everything on schedule             7      4     7      18
    5  Efua, who opens with the weather                   9      0     9      18
    7  Philomena, who saves herself for later             8      1     9      17
    7  Nkechi, who lets you go first                      8      1     9      17
    9  Bisi, who asks everything at once                  7      0    11      14
    9  Zainab, who turns sociable when losing             7      0    11      14

    Nkechi against Akosua: north lost, south lost
    Nkechi against Comfort: north drew, south lost
    Nkechi against Bisi: north won, south won
    Nkechi against Ngozi: north won, south won
    Nkechi against Fatou: north lost, south won
    Nkechi against Zainab: north lost, south won
    Nkechi against Philomena: north won, south lost
    Nkechi against Yaa: north lost, south lost
    Nkechi against Efua: north lost, south won

    Efua (north bank) against Nkechi (south bank), with 6 changes of lead
       0  The ladies take their ropes. The ferry is ready.
       0  Nothing is said.
       1  The ferry inclines toward Nkechi.
       4  Efua consults Nkechi about the weather.
       6  Nkechi blames the moon.
       9  The conversation lapses.
      10  Nkechi consults Efua about the weather. The ferry now favors Efua.
      12  Efua has ordered sun.
      14  The ferry has gone back to Nkechi.
      15  Efua inquires about Nkechi's roof.
      17  The roof is holding.
      21  There is a companionable silence.
      23  Nkechi inquires about Efua's roof. On reflection, the ferry prefers Efua.
      25  Efua has two roofs.
      28  Nkechi has the ferry for the time being.
      29  Both ladies have their mouths full.
      38  The ferry now favors Efua.
      41  Nothing is said. The ferry has docked on Nkechi's side, by 12 cm.
      41  The ladies are thanked.

    """)
}

test "a faulty answer is refused, as any bad line is" with scenarios {
  guest = "guest Adjoa, who waits for a fresh rival\n"
  roof = "answer roof: The roof has left. | It was a good roof. | The wind thought so too. | We have the sky now.\n"
  bad_part = "each part of an answer is 1 to 34 printable characters"
  (guests, message) = each(
    (
      "{guest}answer father: He is well. | He is well. | He is indoors.\n",
      "line 2: expected weather, roof or mother, but found \"father\"",
    ),
    (
      "# Two roofs\n{guest}{roof}rest when jaw < 8\n\nanswer roof: The roof is back. | It came back. | We did not ask. | It seems tired.\n",
      "line 6: she already has an answer on that topic",
    ),
    (
      "{guest}rest when jaw < 8\nanswer roof: The roof has left. | It was a good roof. |   | We have the sky now.\n",
      "line 3: {bad_part}",
    ),
    (
      "{guest}{roof}pull\nanswer weather: Rain is overdue. | It has looked like rain since June. | It is only looking.\n",
      "line 4: {bad_part}",
    ),
    ("\n{roof}{guest}", "line 2: an answer can't come before the first guest"),
    (
      "{guest}answer mother: She is well. | Fine.\n",
      "line 2: an answer is a gist and then 2 parts for weather, 3 for roof or 4 for mother",
    ),
  )

  expect_refusal("--guests guests.txt", guests, 2, message)
}

test "an answer with too few parts is refused, even after a rule" with scenarios {
  expect_refusal(
    "--guests guests.txt",
    "guest Ama, who is brief\npull\nanswer weather: Rain is likely. | Rain.\n",
    2,
    "line 3: an answer is a gist and then 2 parts for weather, 3 for roof or 4 for mother",
  )
}

test "a ferry that docks on the 72nd beat is scored" with scenarios {
  guests = "guest Ama, who starts late\nrest when beat < 62\n"
  expect_report("--guests guests.txt --follow Ama", guests, """
                                                        Won  Drawn  Lost  Points
    1  Comfort, who asks after your mother at the dock   12      1     3      25
    2  Fatou, who does everything on schedule             9      2     5      20
    2  Yaa, who asks when the current is hers             9      2     5      20
    4  Ama, who starts late                               8      3     5      19
    5  Philomena, who saves herself for later             8      1     7      17
    6  Zainab, who turns sociable when losing             5      3     8      13
    7  Ngozi, who returns every question                  6      0    10      12
    8  Bisi, who asks everything at once                  5      0    11      10
    9  Akosua, who never speaks                           4      0    12       8

    Ama against Akosua: north won, south won
    Ama against Comfort: north won, south lost
    Ama against Bisi: north lost, south lost
    Ama against Ngozi: north won, south won
    Ama against Fatou: north won, south lost
    Ama against Zainab: north drew, south drew
    Ama against Philomena: north won, south won
    Ama against Yaa: north lost, south drew

    Comfort (north bank) against Ama (south bank), with 4 changes of lead
       0  The ladies take their ropes. The ferry is ready.
       0  Nothing is said.
       1  The ferry inclines toward Comfort.
       5  The ferry has entered a field.
      10  The ferry has rejoined the canal.
      15  The ferry now favors Ama.
      19  The ferry has gone back to Comfort.
      25  The ferry has entered a field.
      29  The ferry has rejoined the canal.
      37  The ferry has entered a field.
      40  The ferry has rejoined the canal.
      56  The ferry has entered a field.
      60  The ferry has rejoined the canal.
      64  On reflection, the ferry prefers Ama.
      67  Comfort asks after Ama's mother.
      69  Her mother is well.
      72  The ferry has docked on Comfort's side, by 12 cm.
      72  The ladies are thanked.

    """)
}

fn bubble_of(shapes: [Shape], bank: Str, frame: Int) -> Shape {
  paths = find(shapes, bank, "path")
  only(paths.filter(path => path.is_shown[frame] and path.attribute("fill") == "#fff"))
}

test "a guest who is out of view has her name on her bubble, and it's clear of her rival's"
    with scenarios {
  guests = """
    guest Ama, who pulls in time
    answer mother: She counts. | One. | Two. | Three. | Four.
    ask mother when beat = 41
    rest when beat < 9
    pull when beat < 11
    rest when beat < 18
    pull when beat < 20
    rest when beat < 27
    pull when beat < 29
    rest when beat < 36
    guest Esi, who pulls in time
    ask mother when beat = 41
    pull when beat < 11
    rest when beat < 18
    pull when beat < 20
    rest when beat < 27
    pull when beat < 29
    rest when beat < 36

    """

  picture = picture_for("--seed 22 --guests guests.txt --follow Ama", guests, """
                                                         Won  Drawn  Lost  Points
     1  Comfort, who asks after your mother at the dock   13      1     4      27
     2  Esi, who pulls in time                            12      2     4      26
     3  Philomena, who saves herself for later            11      1     6      23
     4  Fatou, who does everything on schedule             8      3     7      19
     5  Ngozi, who returns every question                  8      2     8      18
     5  Yaa, who asks when the current is hers             9      0     9      18
     7  Zainab, who turns sociable when losing             8      0    10      16
     8  Bisi, who asks everything at once                  7      0    11      14
     9  Akosua, who never speaks                           5      0    13      10
    10  Ama, who pulls in time                             4      1    13       9

    Ama against Akosua: north won, south won
    Ama against Comfort: north lost, south lost
    Ama against Bisi: north lost, south lost
    Ama against Ngozi: north lost, south lost
    Ama against Fatou: north lost, south lost
    Ama against Zainab: north lost, south won
    Ama against Philomena: north lost, south lost
    Ama against Yaa: north lost, south lost
    Ama against Esi: north drew, south won

    Ama (north bank) against Esi (south bank), with 7 changes of lead
       0  The ladies take their ropes. The ferry is ready.
       0  Nothing is said.
       1  The ferry inclines toward Esi.
       4  The ferry has entered a field.
      10  The ferry has rejoined the canal.
      11  The ferry now favors Ama.
      13  The ferry has entered a field.
      20  The ferry has rejoined the canal.
      21  The ferry has gone back to Esi.
      22  The ferry has entered a field.
      30  The ferry has rejoined the canal.
      31  The ferry has entered a field.
      39  The ferry has rejoined the canal.
      40  The ferry has entered a field.
      41  Both ladies ask at once.
      43  Both answer in full. Neither is listening.
      46  Nothing is said.
      48  The conversation lapses.
      49  The ferry has rejoined the canal.
      50  The ferry has entered a field.
      58  The ferry has rejoined the canal.
      59  The ferry has gone back to Esi.
      60  The ferry has entered a field.
      65  The ferry has rejoined the canal.
      67  On reflection, the ferry prefers Ama.
      71  The ferry has arrived in a field. It is a draw.
      71  The ladies are thanked.

    """)

  shapes = viewer.read(picture, 77)
  view = only(find(shapes, "view", "rect"))
  for at, part in ["One.", "Two.", "Three.", "Four."] {
    frame = 44 + at
    hers = bubble_of(shapes, "north", frame).area(frame)
    expect hers.ways_clear_of(bubble_of(shapes, "south", frame).area(frame)) != []
    expect view.area(frame).holds(hers)
    expect texts(find(shapes, "north", "text"), frame) == ["Ama", part]
  }
}

// The ferry's bow is in view, and the field fills the view.
fn expect_in_a_field(picture: Str, frames: Size, frame: Size, quarter: Int) {
  shapes = viewer.read(picture, frames, quarter)
  expect texts(find(shapes, "news", "text"), frame) == ["The ferry has entered a field."]

  view = only(find(shapes, "view", "rect")).area(frame)
  field = only(shapes.filter(shape => shape.attribute("fill") == "url(#rice)"))
  expect field.area(frame).holds(view)

  // The bow reaches 108.5 from the towing post.
  turning =
    find(shapes, "ferry", "animateTransform").filter(shape => shape.attribute("type") == "rotate")
  headings = only(turning).attribute("values").split(';').map(viewer.number)
  post = find(shapes, "ferry", "path")[0].origins[frame]
  expect view.top < post.y + 108.5 * headings[4 * frame + quarter].to_radians().sin() < view.bottom
}

test "the ferry is whole and in a field, 95 m from the center line" with scenarios {
  guests = """
    guest Ama, who pulls in time
    rest when beat < 4
    pull when beat < 7
    rest when beat < 12
    pull when beat < 15
    rest when beat < 20
    pull when beat < 23
    rest when beat < 28
    pull when beat < 31
    rest when beat < 36
    pull when beat < 39
    rest when beat < 44
    pull when beat < 47
    rest when beat < 52
    guest Esi, who pulls in time
    pull when beat < 7
    rest when beat < 12
    pull when beat < 15
    rest when beat < 20
    pull when beat < 23
    rest when beat < 28
    pull when beat < 31
    rest when beat < 36
    pull when beat < 39
    rest when beat < 44
    pull when beat < 47
    rest when beat < 52

    """

  picture = picture_for("--seed 22 --guests guests.txt --follow Ama", guests, """
                                                         Won  Drawn  Lost  Points
     1  Comfort, who asks after your mother at the dock   11      3     4      25
     1  Philomena, who saves herself for later            12      1     5      25
     3  Ama, who pulls in time                             9      5     4      23
     4  Ngozi, who returns every question                  9      1     8      19
     4  Zainab, who turns sociable when losing             9      1     8      19
     6  Yaa, who asks when the current is hers             9      0     9      18
     7  Akosua, who never speaks                           7      1    10      15
     7  Fatou, who does everything on schedule             5      5     8      15
     9  Esi, who pulls in time                             4      6     8      14
    10  Bisi, who asks everything at once                  3      1    14       7

    Ama against Akosua: north won, south drew
    Ama against Comfort: north won, south won
    Ama against Bisi: north won, south drew
    Ama against Ngozi: north won, south lost
    Ama against Fatou: north won, south won
    Ama against Zainab: north lost, south drew
    Ama against Philomena: north lost, south won
    Ama against Yaa: north won, south lost
    Ama against Esi: north drew, south drew

    Ama (north bank) against Esi (south bank), with 7 changes of lead
       0  The ladies take their ropes. The ferry is ready.
       0  Nothing is said.
       1  The ferry inclines toward Esi.
       4  The ferry has entered a field.
       6  The ferry has rejoined the canal.
       8  The ferry now favors Ama.
      10  The ferry has entered a field.
      14  The ferry has rejoined the canal.
      15  The ferry has gone back to Esi.
      16  The ferry has entered a field.
      22  The ferry has rejoined the canal.
      23  On reflection, the ferry prefers Ama.
      24  The ferry has entered a field.
      31  The ferry has rejoined the canal.
      32  The ferry has entered a field.
      39  The ferry has rejoined the canal.
      40  The ferry has entered a field.
      47  The ferry has rejoined the canal.
      48  The ferry has entered a field.
      55  The ferry has rejoined the canal.
      56  The ferry has arrived in a field. It is a draw.
      56  The ladies are thanked.

    """)

  expect_in_a_field(picture, frames: 62, frame: 53, quarter: 2)
}

test "the ferry is whole and in a field, after swinging for a whole match" with scenarios {
  guests = """
    guest A, who swings
    pull when beat > 6 and beat < 10
    pull when beat > 16 and beat < 20
    pull when beat > 26 and beat < 30
    pull when beat > 36 and beat < 40
    pull when beat > 46 and beat < 50
    pull when beat > 56 and beat < 60
    pull when beat > 66 and beat < 70
    rest
    guest B, who swings
    pull when beat < 7
    pull when beat > 6 and beat < 10
    pull when beat > 16 and beat < 20
    pull when beat > 26 and beat < 30
    pull when beat > 36 and beat < 40
    pull when beat > 46 and beat < 50
    pull when beat > 56 and beat < 60
    pull when beat > 66 and beat < 70
    rest

    """

  picture = picture_for("--seed 177 --guests guests.txt --follow B", guests, """
                                                         Won  Drawn  Lost  Points
     1  Akosua, who never speaks                           9      2     7      20
     1  Fatou, who does everything on schedule             8      4     6      20
     3  Bisi, who asks everything at once                  9      1     8      19
     3  Philomena, who saves herself for later             7      5     6      19
     5  Ngozi, who returns every question                  8      2     8      18
     5  Zainab, who turns sociable when losing             8      2     8      18
     5  A, who swings                                      7      4     7      18
     8  Comfort, who asks after your mother at the dock    7      3     8      17
     9  Yaa, who asks when the current is hers             6      4     8      16
    10  B, who swings                                      4      7     7      15

    B against Akosua: north lost, south lost
    B against Comfort: north lost, south won
    B against Bisi: north lost, south drew
    B against Ngozi: north won, south won
    B against Fatou: north drew, south lost
    B against Zainab: north drew, south drew
    B against Philomena: north lost, south lost
    B against Yaa: north drew, south won
    B against A: north drew, south drew

    A (north bank) against B (south bank), with 7 changes of lead
       0  The ladies take their ropes. The ferry is ready.
       0  Nothing is said.
       1  The ferry inclines toward B.
       5  The ferry has entered a field.
       9  The ferry has rejoined the canal.
      10  The ferry now favors A.
      11  The ferry has entered a field.
      19  The ferry has rejoined the canal.
      20  The ferry has gone back to B.
      21  The ferry has entered a field.
      30  The ferry has rejoined the canal.
      31  The ferry has entered a field.
      40  The ferry has rejoined the canal.
      41  The ferry has entered a field.
      50  The ferry has rejoined the canal.
      51  The ferry has entered a field.
      60  The ferry has rejoined the canal.
      61  The ferry has entered a field.
      70  The ferry has rejoined the canal.
      71  The ferry has arrived in a field. It is a draw.
      71  The ladies are thanked.

    """)

  expect_in_a_field(picture, frames: 77, frame: 68, quarter: 1)
}

test "a part and a gist in Arabic run from the right, and the words around them don't"
    with scenarios {
  guests = """
    # My first entry
    guest Adjoa, who waits for a fresh rival
    answer roof: السقف في Accra الآن. | It was a good roof. | طار إلى Accra أمس. | We have the sky now.
    ask mother when to-go < 1600 and rival-jaw > 5
    ask roof when to-go < 3000
    pull when owed > 0
    rest when jaw < 8 and to-go > 900

    """

  picture = picture_for("--guests guests.txt --follow Adjoa", guests, """
                                                        Won  Drawn  Lost  Points
    1  Comfort, who asks after your mother at the dock   13      1     2      27
    2  Adjoa, who waits for a fresh rival                 9      2     5      20
    3  Fatou, who does everything on schedule             8      3     5      19
    3  Philomena, who saves herself for later             9      1     6      19
    5  Yaa, who asks when the current is hers             8      1     7      17
    6  Ngozi, who returns every question                  8      0     8      16
    7  Zainab, who turns sociable when losing             5      1    10      11
    8  Akosua, who never speaks                           4      1    11       9
    9  Bisi, who asks everything at once                  3      0    13       6

    Adjoa against Akosua: north drew, south won
    Adjoa against Comfort: north lost, south lost
    Adjoa against Bisi: north won, south won
    Adjoa against Ngozi: north lost, south lost
    Adjoa against Fatou: north drew, south won
    Adjoa against Zainab: north won, south won
    Adjoa against Philomena: north won, south lost
    Adjoa against Yaa: north won, south won

    Adjoa (north bank) against Zainab (south bank), with 6 changes of lead
       0  The ladies take their ropes. The ferry is ready.
       0  Nothing is said.
       1  The ferry inclines toward Adjoa.
       7  The ferry now favors Zainab.
      14  The ferry has gone back to Adjoa.
      15  Zainab consults Adjoa about the weather.
      17  Rain is possible.
      18  Zainab inquires about Adjoa's roof.
      20  السقف في Accra الآن.
      22  On reflection, the ferry prefers Zainab.
      24  The conversation lapses.
      29  Both ladies ask at once. Adjoa has the ferry for the time being.
      31  Both answer in full. Neither is listening.
      32  The ferry has entered a field.
      33  Her mother is well.
      35  Adjoa asks after Zainab's mother. The ferry has rejoined the canal.
      37  Her mother is well, and watching.
      38  The ferry now favors Zainab.
      42  There is a companionable silence. The ferry has gone back to Adjoa.
      43  The ferry has docked on Adjoa's side, by 1.23 m.
      43  The ladies are thanked.

    """)

  shown = viewer.read(picture, 49).filter(shape => shape.tag == "text")
  expect texts(shown.filter(shape => shape.attribute("direction") == "rtl"), 22)
    == ["طار إلى Accra أمس.", "السقف في Accra الآن."]
}

test "a telephone number in keycaps is inside its bubble, unsqueezed" with scenarios {
  guests = """
    # My first entry
    guest Adjoa, who waits for a fresh rival
    answer roof: The roof has left. | Call 0️⃣8️⃣0️⃣0️⃣1️⃣2️⃣3️⃣4️⃣5️⃣ now | The wind thought so too. | We have the sky now.
    ask mother when to-go < 1600 and rival-jaw > 5
    ask roof when to-go < 3000
    pull when owed > 0
    rest when jaw < 8 and to-go > 900

    """

  picture = picture_for("--guests guests.txt --follow Adjoa", guests, """
                                                        Won  Drawn  Lost  Points
    1  Comfort, who asks after your mother at the dock   13      1     2      27
    2  Adjoa, who waits for a fresh rival                 9      2     5      20
    3  Fatou, who does everything on schedule             8      3     5      19
    3  Philomena, who saves herself for later             9      1     6      19
    5  Yaa, who asks when the current is hers             8      1     7      17
    6  Ngozi, who returns every question                  8      0     8      16
    7  Zainab, who turns sociable when losing             5      1    10      11
    8  Akosua, who never speaks                           4      1    11       9
    9  Bisi, who asks everything at once                  3      0    13       6

    Adjoa against Akosua: north drew, south won
    Adjoa against Comfort: north lost, south lost
    Adjoa against Bisi: north won, south won
    Adjoa against Ngozi: north lost, south lost
    Adjoa against Fatou: north drew, south won
    Adjoa against Zainab: north won, south won
    Adjoa against Philomena: north won, south lost
    Adjoa against Yaa: north won, south won

    Adjoa (north bank) against Zainab (south bank), with 6 changes of lead
       0  The ladies take their ropes. The ferry is ready.
       0  Nothing is said.
       1  The ferry inclines toward Adjoa.
       7  The ferry now favors Zainab.
      14  The ferry has gone back to Adjoa.
      15  Zainab consults Adjoa about the weather.
      17  Rain is possible.
      18  Zainab inquires about Adjoa's roof.
      20  The roof has left.
      22  On reflection, the ferry prefers Zainab.
      24  The conversation lapses.
      29  Both ladies ask at once. Adjoa has the ferry for the time being.
      31  Both answer in full. Neither is listening.
      32  The ferry has entered a field.
      33  Her mother is well.
      35  Adjoa asks after Zainab's mother. The ferry has rejoined the canal.
      37  Her mother is well, and watching.
      38  The ferry now favors Zainab.
      42  There is a companionable silence. The ferry has gone back to Adjoa.
      43  The ferry has docked on Adjoa's side, by 1.23 m.
      43  The ladies are thanked.

    """)

  shown = find(viewer.read(picture, 49), "north", "tspan").filter(row => row.is_shown[21])
  expect shown.map(row => row.text) == ["Call ", "0️⃣8️⃣0️⃣0️⃣1️⃣2️⃣3️⃣4️⃣5️⃣ ", "now"]
  expect shown.all(row => not row.attributes.has("textLength"))
}
