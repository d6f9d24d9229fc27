// Turns a program's source, with one instruction on each line, into a Program.

import ./program {
  Cell, Instruction, Operand, Operation, Program, first_variable, is_writable, max_instructions,
  variable_count,
}

// Why some source isn't a program. Lines are counted from 1.
pub data BadSource { line: Int, fault: SourceFault }

pub type SourceFault =
  | not_an_instruction
  | bad_name(Text)
  | bad_number(Text)
  | never_set(Text)
  | sensor_set(Text)
  | unknown_label(Text)
  | repeated_label(Text)
  | distant_label(Text)
  | too_many_variables
  | too_long
  | misspelled_order(Text, Text)  // The name as it was written, and the order that it's like.

BadSource is Shown {
  fn text(self) -> Text {
    reason = match @fault {
      :not_an_instruction => "this isn't an instruction (are there spaces around each sign?)"
      :bad_name(word) => "{word} isn't a name"
      :bad_number(word) => "{word} isn't a whole number from -32768 to 32767"
      :never_set(name) => "{name} isn't a sensor, and no line sets it"
      :sensor_set(name) => "{name} is a sensor, so it can't be set"
      :unknown_label(name) => "there's no label {name}"
      :repeated_label(name) => "there's already a label {name}"
      :distant_label(name) => "{name} is past the last instruction that a jump can reach"
      :too_many_variables => "a program has at most {variable_count} variables"
      :too_long => "a program has at most {max_instructions} instructions"
      :misspelled_order(name, order) =>
        "{name} isn't an order, and no line reads it (did you mean {order}?)"
    }

    "line {@line}: {reason}"
  }
}

data Statement { line: Int, words: List<Text> }

// The position of each label, and the cell of each variable.
type Names { labels: Map<Text, Int> = Map(), variables: Map<Text, u8> = Map() }

pub fn assemble(source: Str) -> Program fails BadSource {
  // A name can be used above the line that introduces it, so the names are all found first.
  var names = Names {}, statements = List<Statement>()
  for index, text in with_lf_endings(source).lines() {
    line = index + 1
    words = words_of(text)
    if words.is_empty() { continue }

    if words is [word] and word.strip_suffix(":") is some(label) {
      names.add_label(label, statements.size) catch fault { fail BadSource { line, fault } }
      continue
    }

    if words is [name, "=", ..] {
      names.add_variable(name) catch fault { fail BadSource { line, fault } }
    }

    statements.push(Statement { line, words })
  }

  var program = Program.empty()
  for statement in statements {
    line = statement.line
    instruction = names.instruction(statement.words) catch fault { fail BadSource { line, fault } }
    if not program.add(instruction) { fail BadSource { line, fault: :too_long } }
  }

  check_spelling(statements, names, program)
  program
}

// A misspelled order would otherwise be a variable that has no effect.
fn check_spelling(statements: [Statement], names: Names, program: Program) fails BadSource {
  for statement in statements {
    [name, "=", ..] = statement.words else continue
    cell = names.variables.get(name) else continue
    is_read = program.instructions().any(line => line.left.cell == cell or line.right.cell == cell)
    if not is_read and order_like(name) is some(order) {
      fail BadSource { line: statement.line, fault: :misspelled_order(name, order.name) }
    }
  }
}

fn order_like(name: Str) -> Cell? {
  lower = name.lower_ascii()
  Cell.all[Int(Cell.drive)..].first_where(order => is_within_a_slip(lower, order.name))
}

// A slip is one character added, dropped or changed, or two neighbors swapped.
fn is_within_a_slip(a: [u8], b: [u8]) -> Bool {
  for at in 0..min(a.size, b.size) {
    if a[at] == b[at] { continue }

    (rest_a, rest_b) = (a[at + 1..], b[at + 1..])
    is_swap = rest_a.first() == b[at] and rest_b.first() == a[at] and rest_a[1..] == rest_b[1..]
    return rest_a == b[at..] or a[at..] == rest_b or rest_a == rest_b or is_swap
  }

  (a.size - b.size).abs() <= 1
}

// `lines` doesn't end one at a CR alone.
fn with_lf_endings(source: Str) -> Text { source.replace("\r\n", "\n").replace("\r", "\n") }

fn words_of(line: Str) -> List<Text> {
  (code, _) = line.cut('#')
  spaced = code.replace("(", " ( ").replace(")", " ) ").replace(",", " , ")
  spaced.words().map(word => copy word)
}

fn is_name(word: Str) -> Bool {
  word.get(0) is some(first)
    and first.is_letter()
    and word.bytes.all(byte => byte.is_letter() or byte.is_digit() or byte == '_')
}

fn Names.add_label(edit self, label: Str, position: Int) fails SourceFault {
  if not is_name(label) { fail :bad_name(label) }
  if @labels.has(label) { fail :repeated_label(label) }
  @labels[label] = position
}

fn Names.add_variable(edit self, name: Str) fails SourceFault {
  if not is_name(name) { fail :bad_name(name) }
  if @cell(name) is not none { return }
  if @variables.size >= variable_count { fail :too_many_variables }
  @variables[name] = u8(first_variable + @variables.size)
}

fn Names.cell(self, name: Str) -> u8? {
  if Cell.from_name(name) is some(cell) { u8(Int(cell)) } else { @variables.get(name) }
}

fn Names.instruction(self, words: [Text]) -> Instruction fails SourceFault {
  match words {
    ["end"] => @encode(:end, 0, "0", "0")
    ["goto", label] => @jump(:jump_if_equal, "0", "0", label)
    ["if", a, "==", b, "goto", label] => @jump(:jump_if_equal, a, b, label)
    ["if", a, "!=", b, "goto", label] => @jump(:jump_if_unequal, a, b, label)
    ["if", a, "<", b, "goto", label] => @jump(:jump_if_less, a, b, label)
    ["if", a, "<=", b, "goto", label] => @jump(:jump_if_at_most, a, b, label)
    ["if", a, ">", b, "goto", label] => @jump(:jump_if_less, b, a, label)
    ["if", a, ">=", b, "goto", label] => @jump(:jump_if_at_most, b, a, label)
    [name, "=", a] => @store(name, :add, a, "0")
    [name, "=", a, sign, b] => @store(name, operation_of_sign(sign), a, b)
    [name, "=", function, "(", a, ",", b, ")"] =>
      @store(name, operation_of_function(function), a, b)
    else => fail :not_an_instruction
  }
}

fn operation_of_sign(sign: Str) -> Operation fails SourceFault {
  match sign {
    "+" => :add
    "-" => :subtract
    "*" => :multiply
    "/" => :divide
    "%" => :remainder
    "&" => :bit_and
    "|" => :bit_or
    else => fail :not_an_instruction
  }
}

fn operation_of_function(function: Str) -> Operation fails SourceFault {
  match Operation.from_name(function) {
    some(operation) if operation is :min | :max | :swing | :angle | :length | :cos | :sin =>
      operation
    else => fail :not_an_instruction
  }
}

fn Names.jump(self, test: Operation, a: Str, b: Str, label: Str) -> Instruction fails SourceFault {
  require not test.stores

  position = @labels.get(label) else fail :unknown_label(label)
  @encode(test, u8.of(position) else fail :distant_label(label), a, b)
}

fn Names.store(self, name: Str, operation: Operation, a: Str, b: Str) -> Instruction
    fails SourceFault {
  cell = @cell(name) else panic("every name that's set was added as a variable")
  if not is_writable(cell) { fail :sensor_set(name) }
  @encode(operation, cell, a, b)
}

fn Names.encode(self, operation: Operation, target: u8, a: Str, b: Str) -> Instruction
    fails SourceFault {
  require not operation.stores or is_writable(target)

  Instruction { operation, target, left: @operand(a), right: @operand(b) }
}

fn Names.operand(self, word: Str) -> Operand fails SourceFault {
  if not is_name(word) {
    number = word.to_int() else fail :bad_number(word)
    return Operand.of_number(i16.of(number) else fail :bad_number(word))
  }

  // A misspelled name would otherwise be a variable that's always 0.
  cell = @cell(word) else fail :never_set(word)
  Operand.of_cell(cell) else panic("every named cell can be read")
}
