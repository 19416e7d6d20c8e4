fn two_sidings() -> Plan {
  plan.parse("""
    track hill length 500 fall 40 to coal oil
    siding coal length 800 fall 3
    siding oil length 100 fall 3
    """)
}

fn mistake_in(text: Str) -> Text {
  _ = parse(text, two_sidings()) catch e { return "{e.line else 0}: {e.message}" }
  "none"
}

test "wagons are read in order" {
  text = "# today\ntank to oil length 100 friction 6.5\r\n\nhopper to coal length 90 friction 0"
  train = parse(text, two_sidings())
  expect train.names.get(0) == "tank" and train.names.get(1) == "hopper"
  expect train.wagons.list() == [
    Wagon { destination: 1, length_mm: 100, friction: 637 },
    Wagon { destination: 0, length_mm: 90, friction: 0 },
  ]
}

test "a mistake is reported with its line" {
  tank = "tank to oil length 100 friction 5"
  expect mistake_in("") == "none"
  expect mistake_in("{tank}\n{tank}") == "2: there's already a wagon 'tank'"
  expect mistake_in("van to hill length 90 friction 5") == "1: the plan has no siding 'hill'"
  expect mistake_in("van to oil length 101 friction 5")
    == "1: 'van' is longer than the 100 mm of room in 'oil'"
  expect mistake_in(" \n\u{a0}") == "2: expected 'to' at the end of the line"
  expect mistake_in("van oil") == "1: expected 'to', but found 'oil'"
}

test "made-up wagons fit their sidings, and the seed repeats them" (seed: Int) {
  yard = two_sidings()
  wagons = make_up(20, seed, yard).wagons.list()
  expect wagons.size == 20 and wagons == make_up(20, seed, yard).wagons.list()
  expect wagons.all(wagon => wagon.length() <= yard.sidings[wagon.destination].room)
}

fn usually(edit rng: random.Rng, usual: Str, odd: [Str]) -> Text {
  if rng.below(25) > 0 { usual } else { odd[rng.below(odd.size)] }
}

// A line that's usually good, and otherwise is odd or wrong in some part.
fn any_line(edit rng: random.Rng, number: Int) -> Text {
  words = [
    usually(edit rng, "", [" ", "#", "\u{feff}", "\n"]),
    usually(edit rng, "w{number}", [
      "w0",
      "é{number}",
      "a-name-of-over-sixteen-{number}",
      "\u{7f}",
      "a#b",
    ]),
    usually(edit rng, " to ", ["   to  ", "\tto ", " to", " two "]),
    usually(edit rng, "coal", ["oil", "hill", "coal2", "coa", "", "coal\u{0}"]),
    usually(edit rng, " length ", ["  length   ", " length", " lengthy "]),
    usually(edit rng, "{20 + rng.below(100)}", [
      "19", "800", "801", "+90", "0090", "00090", "9:", "9/", "9é",
    ]),
    usually(edit rng, " friction ", ["  friction  ", " friction", "friction "]),
    usually(edit rng, "{rng.below(12)}.{rng.below(10)}", [
      "7", "200.0", "200.1", "5.", ".5", "5.50", "5.55", "1e1", "",
    ]),
    usually(edit rng, "\n", ["\r\n", " \n", " # note\n", " 5\n", "\r\r\n", "\rx\n", ""]),
  ]
  words.join("")
}

test "the quick reader accepts the lists that the plain one does, and reads the same" (seed: Int) {
  var rng = random.new(seed)
  for _ in 0..20 {
    text = List.filled_by(rng.below(5), number => any_line(edit rng, number)).join("")
    plain: Train? = parse(text, two_sidings()) catch _ { none }
    quick = parse_quickly(text, two_sidings())

    // It leaves a byte order mark that's not the first to the plain one.
    if quick is not none or not text.trim_prefix("\u{feff}").contains("\u{feff}") {
      expect quick == plain
    }
  }
}

test "sidings whose names begin alike are told apart" {
  layout = plan.parse("""
    track hill length 500 fall 40 to long-name-1 long-name-2
    siding long-name-1 length 800 fall 3
    siding long-name-2 length 800 fall 3
    """)
  expect parse_quickly("a to long-name-2 length 90 friction 5", layout)?.wagons.at(0).destination
    == 1
  expect parse_quickly("a to long-name-3 length 90 friction 5", layout) is none
}

test "a comment doesn't swallow the wagons of a list whose lines end in CR alone" {
  list = "# today\rtank to oil length 100 friction 5\rvan to coal length 90 friction 5\r"
  expect mistake_in(list) == "1: a line can't end in CR alone, so save the file with LF or CR LF"
}

type Ending = lf | cr_lf | cr

data Row { has_wagon: Bool, has_comment: Bool, ending: Ending }

test "however its lines end, a list is read whole or is refused" (rows: List<Row>) {
  var text = "", names = List<Text>()
  for number, row in rows {
    if row.has_wagon {
      names.push("w{number}")
      text.add("w{number} to coal length 90 friction 5")
    }

    if row.has_comment { text.add(" # a note") }
    text.add(["\n", "\r\n", "\r"][Int(row.ending)])
  }

  plain: Train? = parse(text, two_sidings()) catch _ { none }
  for reading in [plain, parse_quickly(text, two_sidings())] {
    if reading is some(train) {
      expect List.filled_by(train.names.size, wagon => train.names.get(wagon)) == names
    } else {
      expect rows.any(row => row.ending == :cr)
    }
  }
}

// This is how a person would read a line. One that's been put out of use has a space or a word
// after its #.
table Start      | text: Str | is_wagon: Bool {
  word           | "w"       | true
  number         | ""        | true
  sign           | "#"       | true
  sign_and_word  | "#1-b"    | true
  word_and_sign  | "w#"      | true
  spaced_out     | "# "      | false
  word_put_out   | "#w"      | false
  number_put_out | "##"      | false
  note           | "#1 is "  | false
}

data NamedRow { start: Start, is_indented: Bool, has_tabs: Bool, has_comment: Bool }

test "whatever its wagons are called, a list is read whole or is refused at a wagon's line" (
  rows: List<NamedRow>,
  has_byte_order_mark: Bool,
) {
  var text = if has_byte_order_mark { "\u{feff}" } else { "" }, names = List<Text>()
  for number, row in rows {
    name = "{row.start.text}{number}"
    if row.start.is_wagon { names.push(name) }
    line = "{if row.is_indented { " " } else { "" }}{name} to coal length 90 friction 5"
    text.add(if row.has_tabs { line.replace(" ", "\t") } else { line })
    text.add(if row.has_comment { " #2 to follow\r\n" } else { "\n" })
  }

  first_bad = rows.find_where(row => row.start.is_wagon and row.start.text.has('#'))
  train = parse(text, two_sidings()) catch e {
    expect first_bad is some(index) and e.line == index + 1
    expect parse_quickly(text, two_sidings()) is none
    return
  }

  expect List.filled_by(train.names.size, wagon => train.names.get(wagon)) == names
  expect parse_quickly(text, two_sidings()) == train
}
