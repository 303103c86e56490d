// Reads the lines that the user types.
import ./lines { LineNumber, Range }
import ./merge { Choice }

pub type Command =
  | print(Range?)
  | append(line: List<u8>)
  | insert(before: LineNumber, line: List<u8>)
  | change(Range, line: List<u8>)
  | delete(Range)
  | diff
  | merge(Choice?)
  | clashes
  | save
  | overwrite
  | export(name: List<u8>)
  | revert
  | sessions
  | history(session: Int?)
  | resume(session: Int)
  | discard(session: Int)
  | help
  | quit

table Verb  | letter: Str? | operands: Str | purpose: Str {
  print     | "p"          | "[LINES]"     | "show the text, or some of its lines"
  append    | "a"          | "TEXT"        | "add a line at the end"
  insert    | "i"          | "LINE TEXT"   | "add a line before that one"
  change    | "c"          | "LINES TEXT"  | "replace lines with one line"
  delete    | "d"          | "LINES"       | "delete lines"
  diff      | none         | ""            | "show how the text differs from the file"
  merge     | none         | "[CHOICE]"    | "bring the file's changes into the text"
  clashes   | none         | ""            | "show where the file's changes clash with yours"
  save      | "w"          | ""            | "write the text to the file, unless someone else has changed that"
  overwrite | none         | ""            | "write the text to the file, whatever it holds"
  export    | none         | "NAME"        | "write a copy of the text to another file, whatever that holds"
  revert    | none         | ""            | "throw away this session's edits, and read the file again"
  sessions  | none         | ""            | "look for abandoned sessions again"
  history   | none         | "[SESSION]"   | "show your edits, or an abandoned session's, in order"
  resume    | none         | "SESSION"     | "carry on with an abandoned session"
  discard   | none         | "SESSION"     | "throw an abandoned session away"
  help      | "h"          | ""            | "show this list"
  quit      | "q"          | ""            | "leave the editor"
}

fn Verb.usage(self) -> Text { "{@name} {@operands}".trim_end() }

pub type Mistake = unknown_command | bad_operands(usage: Text)

pub fn help() -> Text {
  var text = ""
  for verb in Verb.all {
    text.add("{verb.letter else " "}  {verb.usage().pad_end(17)}  {verb.purpose}\n")
  }

  text.add("LINES is a line's number, or a range such as 2,5.\n")
  text + "CHOICE is mine, theirs or both, and says whose lines to keep at each clash.\n"
}

spec fn spells_number(word: [u8], number: Int) -> Bool {
  word.parse_digits(10) is some(n) and n == number
}

spec fn spells_range(word: [u8], range: Range) -> Bool {
  (from, to) = word.cut(',')
  spells_number(from, range.first) and spells_number(to else from, range.last)
}

// Whether this is how the README says to type the command. Those that only show something are left
// out.
spec fn spells(typed: [u8], command: Command) -> Bool {
  (word, rest) = typed.trim_start().cut(' ')
  operands = rest else []
  (place, text) = operands.cut(' ')
  match command {
    :append(line) => word is "append" | "a" and line == operands
    :insert(before, line) =>
      word is "insert" | "i" and spells_number(place, before) and line == (text else [])
    :change(range, line) =>
      word is "change" | "c" and spells_range(place, range) and line == (text else [])
    :delete(range) => word is "delete" | "d" and spells_range(operands.trim(), range)
    :merge(choice) => word is "merge" and operands.trim() == (choice?.name else "").bytes
    :save => word is "save" | "w"
    :overwrite => word is "overwrite"
    :export(name) => word is "export" and name == operands.trim() and not name.is_empty()
    :revert => word is "revert"
    :resume(number) => word is "resume" and spells_number(operands.trim(), number)
    :discard(number) => word is "discard" and spells_number(operands.trim(), number)
    :quit => word is "quit" | "q"
    :print(_) | :diff | :clashes | :sessions | :history(_) | :help => true
  }
}

fn parse_number(word: [u8]) -> LineNumber? { LineNumber.of(try word.parse_digits(10)) }

fn parse_range(word: [u8]) -> Range? {
  (from, to) = word.cut(',')
  first = try parse_number(from)
  last = try parse_number(to else from)
  if first <= last { Range { first, last } } else { none }
}

// A line's text begins after exactly one space, so that it can be indented.
fn parse_operands(verb: Verb, operands: [u8]) -> Command? {
  (place, text) = operands.cut(' ')
  match verb {
    :print if operands.trim().is_empty() => :print(none)
    :print => :print(try parse_range(operands.trim()))
    :append => :append(operands)
    :insert => :insert(try parse_number(place), text else [])
    :change => :change(try parse_range(place), text else [])
    :delete => :delete(try parse_range(operands.trim()))
    :diff => alone(:diff, operands)
    :merge if operands.trim().is_empty() => :merge(none)
    :merge => :merge(try Choice.all.first_where(choice => operands.trim() == choice.name.bytes))
    :clashes => alone(:clashes, operands)
    :save => alone(:save, operands)
    :overwrite => alone(:overwrite, operands)
    :export if operands.trim().is_empty() => none
    :export => :export(operands.trim())
    :revert => alone(:revert, operands)
    :sessions => alone(:sessions, operands)
    :history if operands.trim().is_empty() => :history(none)
    :history => :history(try parse_number(operands.trim()))
    :resume => :resume(try parse_number(operands.trim()))
    :discard => :discard(try parse_number(operands.trim()))
    :help => alone(:help, operands)
    :quit => alone(:quit, operands)
  }
}

fn alone(take command: Command, operands: [u8]) -> Command? {
  if operands.trim().is_empty() { command } else { none }
}

pub fn parse(typed: [u8]) -> Command {
  claim if succeeds { spells(typed, result) }

  (word, operands) = typed.trim_start().cut(' ')
  verb = Verb.all.first_where(verb => word == verb.name.bytes or word == verb.letter?.bytes)
    else fail Mistake.unknown_command
  parse_operands(verb, operands else []) else fail Mistake.bad_operands(verb.usage())
}
