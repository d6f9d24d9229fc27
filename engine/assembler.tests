fn complaint(source: Str) -> Text {
  _ = assemble(source) catch e { return "{e}" }
  "none"
}

test "each line becomes one instruction" {
  source = """
    # Labels and comments take no room.
    top:
      if ball_distance > 300 goto done  # This is stored as 300 < ball_distance.
      count = count + 1
      turn = min(count, -2)
      goto top
    done:
      end
    """

  expect assemble(source).bytes() == [
    0x83, 4, 44, 1, 12,
    0x45, 64, 64, 1, 0,
    0x4c, 38, 64, 0xfe, 0xff,
    0xc1, 0, 0, 0, 0, 0,
    0xc0, 0, 0, 0, 0, 0,
  ]
}

test complaint {
  ""                               => "none"
  "drive = later\r\nlater = 3\r\n" => "none"
  "drive=1"                        => "line 1: this isn't an instruction (are there spaces around each sign?)"
  "a = add(1, 2)"                  => "line 1: this isn't an instruction (are there spaces around each sign?)"
  "\n\nturn = bal_bearing"         => "line 3: bal_bearing isn't a sensor, and no line sets it"
  "ball_seen = 1"                  => "line 1: ball_seen is a sensor, so it can't be set"
  "a = 32768"                      => "line 1: 32768 isn't a whole number from -32768 to 32767"
  "a = -x"                         => "line 1: -x isn't a whole number from -32768 to 32767"
  "2 = 1"                          => "line 1: 2 isn't a name"
  ":"                              => "line 1:  isn't a name"
  "goto away"                      => "line 1: there's no label away"
  "a:\nend\na:"                    => "line 3: there's already a label a"
}

test "a program has room for 64 variables" {
  lines = List.filled_by(65, i => "v{i} = 1")
  expect complaint(lines[..64].join("\n")) == "none"
  expect complaint(lines.join("\n")) == "line 65: a program has at most 64 variables"
}

test "a program has room for 256 instructions" {
  expect complaint("end\n".repeat(256)) == "none"
  expect complaint("end\n".repeat(257)) == "line 257: a program has at most 256 instructions"
}

test "a jump can't reach past the 256th instruction" {
  expect complaint("goto out\n" + "end\n".repeat(254) + "out:") == "none"
  expect complaint("goto out\n" + "end\n".repeat(255) + "out:")
    == "line 1: out is past the last instruction that a jump can reach"
}

fn misspelling(line: Int, name: Str, order: Str) -> Text {
  "line {line}: {name} isn't an order, and no line reads it (did you mean {order}?)"
}

test "a misspelled order is refused" {
  expect complaint("dirve = 100")
    == "line 1: dirve isn't an order, and no line reads it (did you mean drive?)"
  expect complaint("Drive = 100") == misspelling(1, "Drive", "drive")
  expect complaint("tern = 3") == misspelling(1, "tern", "turn")
  expect complaint("loook = 3") == misspelling(1, "loook", "look")
  expect complaint("kik = 100") == misspelling(1, "kik", "kick")
  expect complaint("SYA = 1") == misspelling(1, "SYA", "say")
  expect complaint("way = 5") == misspelling(1, "way", "say")
}

test "the earliest line that sets a misspelled order is reported" {
  expect complaint("drive = 100\nkcik = 50\nkcik = 100") == misspelling(2, "kcik", "kick")
  expect complaint("# Go\ntop:\n\nway = 1\nsya = way\ndirve = 1") == misspelling(5, "sya", "say")
}

test "a variable is legal if it's unlike any order, or if any line reads it" {
  expect complaint(each("speed = 100", "drv = 100", "tick = tick + 1")) == "none"

  reader = each("turn = way", "a = 1 - way", "a = sin(way, 1)", "if way > 0 goto out")
  expect complaint("way = 5\n{reader}\nout:") == "none"
  expect complaint("end\n{reader}\nout:\nway = 5") == "none"
}

test "a label, a comment or a name in another case doesn't read a variable" {
  rest = each("goto way\nway:", "# turn = way", "Way = 1\nturn = Way", "turn = 64")
  expect complaint("way = 5\n{rest}") == misspelling(1, "way", "say")
}

test "any other fault is reported before a misspelled order" {
  expect complaint("dirve = 100\nx = 3") == "line 2: x is a sensor, so it can't be set"
  expect complaint("dirve = 100\ngoto away") == "line 2: there's no label away"
  expect complaint("dirve = 100\n" + "end\n".repeat(256))
    == "line 257: a program has at most 256 instructions"
}

const order_names = ["drive", "turn", "look", "kick", "say"]

// Returns a word, and all that one slip can make of it with these keys.
fn slips_of(word: Str, keys: Str) -> Set<Text> {
  var slips = Set<Text>()
  slips.add(word)
  for at in 0..=word.size {
    (head, tail) = (word[..at], word[at..])
    for key in keys.chars { slips.add("{head}{key}{tail}") }
    if tail.is_empty() { continue }

    slips.add("{head}{tail[1..]}")
    for key in keys.chars { slips.add("{head}{key}{tail[1..]}") }
    if tail.size > 1 { slips.add("{head}{tail[1..2]}{tail[..1]}{tail[2..]}") }
  }

  slips
}

test "of the names within two slips of an order, just those within one are refused" {
  order = each(order_names)
  keys = "{order}_2"
  near = slips_of(order, keys)
  var names = Set<Text>()
  for slip in near { names.add_all(slips_of(slip, keys)) }

  for lower in names {
    if not lower[0].is_letter() { continue }

    for name in [copy lower, lower.upper_ascii(), lower[..1] + lower[1..].upper_ascii()] {
      if Cell.from_name(name) is not none { continue }

      expected = if near.has(lower) { misspelling(1, name, order) } else { "none" }
      expect complaint("{name} = 1") == expected
      expect complaint("{name} = {name}") == "none"
    }
  }
}

test "a CR alone ends a line" {
  expect assemble("# Go\rdrive = 100\r").bytes() == [197, 37, 100, 0, 0, 0]
  expect complaint("# Go\r\n\rx = 1") == "line 3: x is a sensor, so it can't be set"
}

table Ending | text: Str {
  lf         | "\n"
  cr_lf      | "\r\n"
  cr         | "\r"
}

table Line | text: Str {
  blank    | ""
  comment  | "# Go"
  order    | "drive = 100"
  both     | "turn = 3  # Left"
}

test "each line is kept and counted, however it ends" (lines: List<(Line, Ending)>) {
  var source = each("", "\u{feff}") + "# Start\n", expected = List<u8>(), count = 1
  for (line, ending) in lines.first_items(max_instructions) {
    // An LF straight after a CR is a part of the same line end.
    count += Int(not (source.ends_with("\r") and line == :blank and ending == :lf))
    source.add(line.text + ending.text)
    expected.extend(assemble(line.text).bytes())
  }

  expect assemble(source).bytes() == expected
  expect complaint(source + "x = 1") == "line {count + 1}: x is a sensor, so it can't be set"
}
