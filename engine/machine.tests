import ./assembler { assemble }
import ./program { Instruction }

const sensed = Senses {
  shirt: 2,
  x: -30,
  y: 40,
  heading: 200,
  camera: -9,
  recharge: 17,
  has_ball: true,
  is_bumping: false,
  hears_whistle: true,
  ball: Sighting { bearing: -5, distance: 11 },
  goal: Sighting { bearing: -6, distance: 155 },
  teammates: [Sighting { bearing: 1, distance: 21 }, none, Sighting { bearing: 3, distance: 23 }],
  rivals: [none, Sighting { bearing: 5, distance: 32 }, Sighting { bearing: 6, distance: 33 }],
  heard: [255, none, 0],
}

fn first_tick(source: Str) -> Thought { think(assemble(source), Thought {}.memory, sensed) }

fn value_of(expression: Str) -> i16 { first_tick("answer = {expression}").memory[0] }

test value_of {
  "7 + -9"          => -2
  "7 - 9"           => -2
  "7 * -9"          => -63
  "-7 / 2"          => -3
  "-7 % 2"          => -1
  "7 / 0"           => 0
  "7 % 0"           => 0
  "32767 + 1"       => -32768
  "-32768 / -1"     => -32768
  "12 & 6"          => 4
  "12 | 6"          => 14
  "min(3, -4)"      => -4
  "max(3, -4)"      => 3
  "swing(250, 4)"   => 10
  "angle(0, -5)"    => 192
  "length(-30, 40)" => 50
  "cos(32, 100)"    => 70
  "sin(-64, 100)"   => -100
}

test "each sensor is in the cell that's named for it" {
  expect Cell.all[..Int(Cell.drive)].map(cell => "{cell.name} {value_of(cell.name)}").join(", ")
    == "zero 0, shirt 2, x -30, y 40, heading 200, camera -9, recharge 17, has_ball 1, "
      + "bumping 0, whistle 1, ball_seen 1, ball_bearing -5, ball_distance 11, "
      + "goal_seen 1, goal_bearing -6, goal_distance 155, "
      + "mate1_seen 1, mate1_bearing 1, mate1_distance 21, "
      + "mate2_seen 0, mate2_bearing 0, mate2_distance 0, "
      + "mate3_seen 1, mate3_bearing 3, mate3_distance 23, "
      + "rival1_seen 0, rival1_bearing 0, rival1_distance 0, "
      + "rival2_seen 1, rival2_bearing 5, rival2_distance 32, "
      + "rival3_seen 1, rival3_bearing 6, rival3_distance 33, heard1 255, heard2 -1, heard3 0"
}

// Says whether the test jumps for a number below, at and above another.
fn jumps(sign: Str) -> List<Bool> {
  [-1, 0, 1].map(n => first_tick("if {n} {sign} 0 goto out\ndrive = 1\nout:").orders.drive == 0)
}

test jumps {
  "==" => [false, true, false]
  "!=" => [true, false, true]
  "<"  => [true, false, false]
  "<=" => [true, true, false]
  ">"  => [false, false, true]
  ">=" => [false, true, true]
}

test "orders are limited to what a robot can do" {
  expect first_tick("drive = -500\nturn = 250\nlook = -300\nkick = 101\nsay = 257").orders
    == Orders { drive: -100, turn: -6, look: -44, kick: 100, say: 1 }
  expect first_tick("kick = -5\nsay = -7").orders == Orders {}
  expect first_tick("say = 0").orders.say == 0
}

test "variables last from tick to tick, and orders don't" {
  program = assemble("count = count + 1\nif count > 1 goto out\ndrive = 50\nsay = 9\nout:")
  first = think(program, Thought {}.memory, sensed)
  second = think(program, first.memory, sensed)
  expect first.orders == Orders { drive: 50, say: 9 }
  expect second.orders == Orders {} and second.memory[0] == 2
}

test "a program that never ends is cut off, and its orders stand" {
  thought = first_tick("drive = 9\nagain:\ncount = count + 1\ngoto again")
  expect thought.was_cut_off and thought.orders.drive == 9 and thought.memory[0] == 128
}

test "the longest program finishes if it has no loop" {
  thought = first_tick("count = count + 1\n".repeat(256))
  expect not thought.was_cut_off and thought.memory[0] == 256
}

test "no instruction changes a sensor" (instructions: List<Instruction>, before: Cells) {
  var program = Program.empty()
  for instruction in instructions { _ = program.add(instruction) }
  var cells = copy before
  _ = run(program, edit cells)
  expect cells[..Int(Cell.drive)] == before[..Int(Cell.drive)]
}
