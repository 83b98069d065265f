// These tests run the real main on a simulated machine. The reports that they expect, and their
// longer files of guests, are in cases/.
import server/scenarios { CommandResult, read_file, run_command, write_file }
import ./replay { bubble_area }
import ./viewer { find, only, texts }

const cases = embed "cases/"

fn case(name: Str) -> Text {
  (_, bytes) = cases.first_where(file => file.0 == name) else panic("there's no cases/{name}")
  bytes.utf8() else panic("cases/{name} isn't UTF-8")
}

fn with_tool(scene: fn()) { scenarios.run(main, autostart: false, scene) }

// Returns the picture that was saved with the report.
fn picture_for(arguments: Str, guests: Str, printed: Str) -> Text {
  var picture = ""
  with_tool(() => {
    write_file("guests.txt", guests)
    expect run_command(arguments) == CommandResult { stdout: printed }
    picture = read_file("ferry.svg") else panic("there's no picture")
  })

  picture
}

fn expect_report(arguments: Str, guests: Str, printed: Str) {
  _ = picture_for(arguments, guests, printed)
}

// A refusal prints no report, and leaves the last picture and the guests' file alone.
fn expect_refusal(arguments: Str, guests: Str, exit_code: u8, message: Str) {
  with_tool(() => {
    write_file("guests.txt", guests)
    write_file("ferry.svg", "the last picture")
    expect run_command(arguments) == CommandResult { exit_code, stderr: "ferry: {message}\n" }
    expect read_file("ferry.svg") == "the last picture" and read_file("guests.txt") == guests
  })
}

// Adjoa's lines, with any answer of her own before her rules.
fn adjoa(answer: Str = "") -> Text {
  """
    # My first entry
    guest Adjoa, who waits for a fresh rival
    {answer}
    ask mother when to-go < 1600 and rival-jaw > 5
    ask roof when to-go < 3000
    pull when owed > 0
    rest when jaw < 8 and to-go > 900

    """
}

const roof_answer: Str = "answer roof: The roof has left. | It was a good roof. | The wind thought so too. | We have the sky now."

// Her replay has 43 beats, with two frames before them and four after.
const adjoa_frames = 49

// Follows Adjoa, and returns the picture. The report has to be the one that she gets without
// answers of her own, except that the commentary has these gists on these beats.
fn follow_adjoa(guests: Str, gists: [(Int, Str)]) -> Text {
  var printed = case("adjoa_followed.report")
  for (beat, gist) in gists {
    stock = printed.lines().first_where(line => line.starts_with("  {beat}  "))
      else panic("nothing is reported on beat {beat}")
    printed = printed.replace(stock, "  {beat}  {gist}")
  }

  picture_for("--guests guests.txt --follow Adjoa", guests, printed)
}

// The options and the files

test "with no options, it plays the eight on canal 388" with scenarios {
  expect_report("", "", case("no_options.report"))
}

test "it prints the results, and saves the picture where it's told to" with scenarios {
  tournament = Tournament.play(Canal.from_seed(7))
  with_tool(() => {
    expect run_command("--seed 7 --out seven.svg") == CommandResult { stdout: report(tournament) }
    expect read_file("seven.svg") == poster.svg(tournament, 7)
    expect read_file("ferry.svg") is none

    expect run_command("--seed 7").exit_code == 0
    expect read_file("ferry.svg") == read_file("seven.svg")
  })
}

test "a seed may be negative, and -o names the picture" with scenarios {
  with_tool(() => {
    expect run_command("--seed -2 --follow Philomena -o other.svg")
      == CommandResult { stdout: case("philomena_followed.report") }
    expect read_file("other.svg") is not none and read_file("ferry.svg") is none
  })
}

test "a seed has to be a whole number" with scenarios {
  with_tool(() => {
    expect run_command("--seed soon").exit_code == 2
    expect read_file("ferry.svg") is none
    expect run_command("--help").stdout.contains("usage")
  })
}

test "it says so if the picture can't be saved" with scenarios {
  with_tool(() => {
    expect run_command("--out nowhere/a.svg") == CommandResult {
      exit_code: 1,
      stderr: "ferry: \"nowhere/a.svg\": no such file or folder\n",
    }
  })
}

test "of two files of guests, only the last is read" with scenarios {
  with_tool(() => {
    write_file("a.txt", "guest Ama, who pulls\n")
    write_file("b.txt", "guest Esi, who rests when tired\nrest when jaw < 5\n")
    expect run_command("--seed 7 --guests a.txt --guests b.txt")
      == CommandResult { stdout: case("last_guests.report") }
  })
}

test "it says so if the guests can't be read" with scenarios {
  expect_refusal("--guests missing.txt", adjoa(), 1, "\"missing.txt\": no such file or folder")
}

test "the picture isn't saved over the guests" with scenarios {
  arguments = "--guests guests.txt --out ./guests.txt"
  expect_refusal(arguments, adjoa(), 2, "the picture would replace the guests' file")
}

// Entering guests

test "a guest plays the eight, and has her row" with scenarios {
  expect_report("--guests guests.txt", adjoa(), case("adjoa.report"))
}

test "a file without guests plays the eight" with scenarios {
  tournament = Tournament.play(Canal.from_seed(388))
  with_tool(() => {
    write_file("guests.txt", "# Nobody yet\n\n")
    expect run_command("--guests guests.txt") == CommandResult { stdout: report(tournament) }
    expect read_file("ferry.svg") == poster.svg(tournament, 388)
  })
}

test "a file may have a byte-order mark, CR LF, tabs, and numbers of any length" with scenarios {
  lines = [
    "\u{feff}# Saved on another computer\r\n",
    "guest Ama, who is #1 at home\r\n",
    "\task\troof  when beat > +007 and lead < -20\r\n",
    "rest when jaw < 7 and to-go < 999999999999999999999999999999 \r\n",
    "answer\tweather :\tIt is dry: for now.\t| Dry. | So far.\r\n",
  ]

  arguments = "--seed 0 --guests guests.txt --follow Ama"
  expect_report(arguments, lines.join(""), case("foreign_file.report"))
}

test "the first bad line is reported" with scenarios {
  expect_refusal(
    "--guests guests.txt",
    "# A slip\nguest Adjoa, who pries\n\nrest when jaw < 6\nask salary when lead < 0\nshove\n",
    2,
    "line 5: expected weather, roof or mother, but found \"salary\"",
  )
}

test "a guest can't take another woman's name" with scenarios {
  guests = "guest Adjoa, who pulls\npull\nguest Comfort, who is an impostor\nrest\n"
  expect_refusal("--guests guests.txt", guests, 2, "line 3: another woman has that name")
}

test "a fifth guest is refused" with scenarios {
  guests = ["Ama", "Esi", "Efua", "Adjoa", "Nkechi"].map(name => "guest {name}, who rests\nrest\n")
  message = "line 9: there is room for only four guests"
  expect_refusal("--guests guests.txt", guests.join(""), 2, message)
}

const comforts_double: Str = """
  guest Efua, who has studied Comfort
  ask mother when to-go < 1501
  rest when jaw < 6 and to-go > 900

  """

test "a guest who has studied Comfort ties with her, and is listed after her" with scenarios {
  arguments = "--seed 56 --guests guests.txt --follow Efua"
  expect_report(arguments, comforts_double, case("comforts_double.report"))
}

test "four guests play, and a followed woman's match can last until dusk" with scenarios {
  arguments = "--seed 3 --guests guests.txt --follow Nkechi"
  expect_report(arguments, case("four_guests.guests"), case("four_guests.report"))
}

test "a ferry that docks on the 72nd beat is scored" with scenarios {
  guests = "guest Ama, who starts late\nrest when beat < 62\n"
  expect_report("--guests guests.txt --follow Ama", guests, case("late_start.report"))
}

// Following a woman

test "one of the eight can be followed, with no guests" with scenarios {
  expect_report("--seed 0 --follow Akosua", "", case("akosua_followed.report"))
}

test "a followed guest has her results listed, and her own match replayed" with scenarios {
  _ = follow_adjoa(adjoa(), gists: [])
}

test "an unknown name to follow is refused, with the list of entrants" with scenarios {
  name = each("Adjoa", "efua")
  expect_refusal(
    "--guests guests.txt --follow {name}",
    comforts_double,
    2,
    "nobody is called \"{name}\". The entrants are Akosua, Comfort, Bisi, Ngozi, Fatou, Zainab, Philomena, Yaa, Efua",
  )
}

// A guest's own answers

test "a guest's own gist takes the place of the stock one" with scenarios {
  _ = follow_adjoa(adjoa(roof_answer), gists: [(20, "The roof has left.")])
}

test "she says her parts in her bubble, on the beats after she's asked" with scenarios {
  picture = follow_adjoa(adjoa(roof_answer), gists: [(20, "The roof has left.")])
  shapes = viewer.read(picture, adjoa_frames)
  shown = ["south", "north", "talk"].map(name => find(shapes, name, "text"))
  expect [20, 21, 22, 23].map(frame => shown.map(lines => texts(lines, frame))) == [
    [["Did you get your roof seen to?"], [], ["Zainab inquires about Adjoa's roof."]],
    [[], ["It was a good roof."], ["Zainab inquires about Adjoa's roof."]],
    [[], ["The wind thought so too."], ["The roof has left."]],
    [[], ["We have the sky now."], ["The roof has left."]],
  ]
}

test "an answer may stand among her rules, and her other answers are the stock ones"
    with scenarios {
  mother = "  answer mother:Her mother is <mayor> & well: née.|She is well.|She stood for mayor.|Nobody dared to vote for the goat.|It was #1 in the polls.  "
  weather = "answer weather:   Her hat expects rain.   |  My hat says so.  |  It is a serious hat."
  guests =
    adjoa().replace("ask roof", "{mother}\nask roof").replace("rest when", "{weather}\nrest when")
  _ = follow_adjoa(guests, gists: [
    (17, "Her hat expects rain."),
    (33, "Her mother is <mayor> & well: née."),
  ])
}

test "each of two guests has her own answers, and not the other's" with scenarios {
  arguments = "--seed 17 --guests guests.txt --follow Nkechi"
  expect_report(arguments, case("two_guests_answer.guests"), case("two_guests_answer.report"))
}

test "a gist is reported even if it reads like the caption before it" with scenarios {
  guests = """
    guest Ama, who repeats things
    answer roof: Zainab inquires about Ama's roof. | You ask. | About my roof. | How kind.
    rest when jaw < 8 and to-go > 900

    """

  expect_report(
    "--seed 0 --guests guests.txt --follow Ama",
    guests,
    case("repeated_caption.report"),
  )
}

test "a faulty answer is refused, as any bad line is" with scenarios {
  guest = "guest Adjoa, who waits for a fresh rival\n"
  roof = "{roof_answer}\n"
  bad_part = "each part of an answer is 1 to 34 printable characters"
  (guests, message) = each(
    (
      "{guest}answer father: He is well. | He is well. | He is indoors.\n",
      "line 2: expected weather, roof or mother, but found \"father\"",
    ),
    (
      "# Two roofs\n{guest}{roof}rest when jaw < 8\n\nanswer roof: The roof is back. | It came back. | We did not ask. | It seems tired.\n",
      "line 6: she already has an answer on that topic",
    ),
    (
      "{guest}rest when jaw < 8\nanswer roof: The roof has left. | It was a good roof. |   | We have the sky now.\n",
      "line 3: {bad_part}",
    ),
    (
      "{guest}{roof}pull\nanswer weather: Rain is overdue. | It has looked like rain since June. | It is only looking.\n",
      "line 4: {bad_part}",
    ),
    ("\n{roof}{guest}", "line 2: an answer can't come before the first guest"),
    (
      "{guest}answer mother: She is well. | Fine.\n",
      "line 2: an answer is a gist and then 2 parts for weather, 3 for roof or 4 for mother",
    ),
  )

  expect_refusal("--guests guests.txt", guests, 2, message)
}

test "an answer with too few parts is refused, even after a rule" with scenarios {
  expect_refusal(
    "--guests guests.txt",
    "guest Ama, who is brief\npull\nanswer weather: Rain is likely. | Rain.\n",
    2,
    "line 3: an answer is a gist and then 2 parts for weather, 3 for roof or 4 for mother",
  )
}

test "a part and a gist in Arabic run from the right, and the words around them don't"
    with scenarios {
  (gist, part) = ("السقف في Accra الآن.", "طار إلى Accra أمس.")
  guests = adjoa("answer roof: {gist} | It was a good roof. | {part} | We have the sky now.")
  picture = follow_adjoa(guests, gists: [(20, gist)])

  shown = viewer.read(picture, adjoa_frames).filter(shape => shape.tag == "text")
  expect texts(shown.filter(shape => shape.attribute("direction") == "rtl"), 22) == [part, gist]
}

test "a telephone number in keycaps is inside its bubble, unsqueezed" with scenarios {
  number = "0️⃣8️⃣0️⃣0️⃣1️⃣2️⃣3️⃣4️⃣5️⃣"
  guests = adjoa(roof_answer.replace("It was a good roof.", "Call {number} now"))
  picture = follow_adjoa(guests, gists: [(20, "The roof has left.")])

  shown = find(viewer.read(picture, adjoa_frames), "north", "tspan").filter(row => row.is_shown[21])
  expect shown.map(row => row.text) == ["Call ", "{number} ", "now"]
  expect shown.all(row => not row.attributes.has("textLength"))
}

// Guests who pull in time, and swing the ferry deep into the fields

test "a guest who is out of view has her name on her bubble, and it's clear of her rival's"
    with scenarios {
  arguments = "--seed 22 --guests guests.txt --follow Ama"
  picture = picture_for(arguments, case("out_of_view.guests"), case("out_of_view.report"))

  shapes = viewer.read(picture, 77)
  view = only(find(shapes, "view", "rect"))
  for at, part in ["One.", "Two.", "Three.", "Four."] {
    frame = 44 + at
    hers = bubble_area(shapes, :north, frame) else panic("Ama has no bubble")
    rivals = bubble_area(shapes, :south, frame) else panic("Esi has no bubble")
    expect hers.ways_clear_of(rivals) != []
    expect view.area(frame).holds(hers)
    expect texts(find(shapes, "north", "text"), frame) == ["Ama", part]
  }
}

// The ferry's bow is in view, and the field fills the view.
fn expect_in_a_field(picture: Str, frames: Size, frame: Size, quarter: Int) {
  shapes = viewer.read(picture, frames, quarter)
  expect texts(find(shapes, "news", "text"), frame) == ["The ferry has entered a field."]

  view = only(find(shapes, "view", "rect")).area(frame)
  field = only(shapes.filter(shape => shape.attribute("fill") == "url(#rice)"))
  expect field.area(frame).holds(view)

  // The bow reaches 108.5 from the towing post.
  turning =
    find(shapes, "ferry", "animateTransform").filter(shape => shape.attribute("type") == "rotate")
  headings = only(turning).attribute("values").split(';').map(viewer.number)
  post = find(shapes, "ferry", "path")[0].origins[frame]
  expect view.top < post.y + 108.5 * headings[4 * frame + quarter].to_radians().sin() < view.bottom
}

test "the ferry is whole and in a field, 95 m from the center line" with scenarios {
  arguments = "--seed 22 --guests guests.txt --follow Ama"
  picture = picture_for(arguments, case("deep_swing.guests"), case("deep_swing.report"))
  expect_in_a_field(picture, frames: 62, frame: 53, quarter: 2)
}

test "the ferry is whole and in a field, after swinging for a whole match" with scenarios {
  arguments = "--seed 177 --guests guests.txt --follow B"
  picture = picture_for(arguments, case("long_swing.guests"), case("long_swing.report"))
  expect_in_a_field(picture, frames: 77, frame: 68, quarter: 1)
}
