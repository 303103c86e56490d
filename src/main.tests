// These tests run the real main on a simulated machine.
import server/scenarios { CommandResult, read_file, run_command }

const original = "one\ntwo\nthree\n"

fn with_notes(scene: fn()) {
  scenarios.run(main, autostart: false, files: [("notes", original)], scene)
}

fn jot(input: Str) -> CommandResult { run_command("notes", input: input) }

test "edits change the text, and not the file" with scenarios {
  with_notes(() => {
    expect jot("append four\ninsert 1 zero\n\nchange 2,3 ONE\ndelete 3\nprint\nprint 2\n")
      == CommandResult {
        stdout: """
          notes: 3 lines
          inserted line 4
          inserted line 1
          changed lines 2,3
          deleted line 3
             1  zero
             2  ONE
             3  four
             2  ONE

          """,
      }

    expect read_file("notes") == original
  })
}

test "a script stops at its first mistake" with scenarios {
  with_notes(() => {
    (typed, message) = each(
      ("delete 3,4", "no such line: the text has 3 lines"),
      ("insert 5 x", "no such line: the text has 3 lines"),
      ("change 4 x", "no such line: the text has 3 lines"),
      ("print 4", "no such line: the text has 3 lines"),
      ("delete", "usage: delete LINES"),
      ("hello", "unknown command: type help for a list"),
    )
    expect jot("{typed}\nprint\n")
      == CommandResult { exit_code: 1, stdout: "notes: 3 lines\n", stderr: "jot: {message}\n" }
  })
}

test "at a terminal, there's a prompt, and a mistake can be corrected" with scenarios {
  with_notes(() => {
    ran = run_command("notes", input: "print 9\rprint 1\rquit\r", has_terminal: true)
    expect ran.exit_code == 0
    expect ran.stderr.contains("no such line") and ran.stdout.contains(">    1  one")
  })
}

test "a missing file is new, but a folder or a missing folder is refused" with scenarios {
  with_notes(() => {
    expect run_command("other") == CommandResult { stdout: "other: new file\n" }
    expect read_file("other") is none
    expect run_command(".") == CommandResult { exit_code: 2, stderr: "jot: .: it's a folder\n" }
    expect run_command("nowhere/notes").exit_code == 2
  })
}
