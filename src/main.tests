// These tests run the real main on a simulated machine.
import server/scenarios {
  CommandResult, HostProcess, becomes_true, read_file, remove_file, run_command, start_command,
  write_file, main_host, power_loss, read_file_bytes, set_disk_fault,
}
import codec
import file_details
import io
import sim
import tasks
import time
import unix { SignalKind }
import ./journal
import ./session

const original = "one\ntwo\nthree\n"

fn with_notes(scene: fn()) {
  scenarios.run(main, autostart: false, files: [("notes", original)], scene)
}

fn jot(input: Str) -> CommandResult { run_command("notes", input: input) }

// Types a command, and waits for the next prompt.
fn type_line(running: HostProcess, command: Str) {
  prompts = running.stdout().count("> ")
  running.type_text("{command}\r")
  expect becomes_true(1m, () => running.stdout().count("> ") > prompts)
}

// Opens the notes at a terminal, types these commands, and leaves the editor running.
fn start_jot(typed: [Str]) -> HostProcess {
  running = start_command("notes", has_terminal: true)
  expect becomes_true(1m, () => running.stdout().ends_with("> "))
  for command in typed { type_line(running, command) }
  running
}

// Types these commands, and then kills the editor outright.
fn abandon(typed: [Str]) {
  running = start_jot(typed)
  running.signal(:kill)
  expect running.wait_for_exit(1m) is not none
}

// What the editor says on opening, after its first line. Today's times are left out.
fn offered() -> Text {
  ran = jot("")
  expect ran.exit_code == 0 and ran.stderr == ""
  (_, rest) = ran.stdout.cut('\n')
  var text = ""
  for line in (rest else "").lines() {
    (before, moment) = line.cut_text("{time.date(Clock.now())} ")
    text.add(
      if moment is some(clock) { "{before}TODAY{clock["00:00 UTC".size..]}\n" } else { "{line}\n" }
    )
  }

  text
}

// The files that the editor has left beside the notes.
fn side_files() -> List<Text> {
  main_host().edit_disk(disk => disk.files.keys()).filter(name => name.contains(".jot-"))
}

// The text that each recovery file replays as.
fn recorded_texts() -> List<Text> {
  side_files().filter(name => not name.ends_with(".draft")).map(name => {
    replay = journal.replay(read_file_bytes(name) else []) else panic("{name} is unreadable")
    replay.session.text.utf8_lossy()
  })
}

test "edits change the text, and not the file" with scenarios {
  with_notes(() => {
    expect jot("append four\ninsert 1 zero\n\nchange 2,3 ONE\ndelete 3\nprint\nprint 2\n")
      == CommandResult {
        stdout: """
          notes: 3 lines
          inserted line 4
          inserted line 1
          changed lines 2,3
          deleted line 3
             1  zero
             2  ONE
             3  four
             2  ONE
          your unsaved edits are kept for next time

          """,
      }

    expect read_file("notes") == original
  })
}

test "a script stops at its first mistake" with scenarios {
  with_notes(() => {
    (typed, message) = each(
      ("delete 3,4", "no such line: the text has 3 lines"),
      ("insert 5 x", "no such line: the text has 3 lines"),
      ("change 4 x", "no such line: the text has 3 lines"),
      ("print 4", "no such line: the text has 3 lines"),
      ("delete", "usage: delete LINES"),
      ("hello", "unknown command: type help for a list"),
    )
    expect jot("{typed}\nprint\n")
      == CommandResult { exit_code: 1, stdout: "notes: 3 lines\n", stderr: "jot: {message}\n" }
  })
}

test "at a terminal, there's a prompt, and a mistake can be corrected" with scenarios {
  with_notes(() => {
    ran = run_command("notes", input: "print 9\rprint 1\rquit\r", has_terminal: true)
    expect ran.exit_code == 0
    expect ran.stderr.contains("no such line") and ran.stdout.contains(">    1  one")
  })
}

test "a piped line may be longer than a terminal's" with scenarios {
  with_notes(() => {
    line = "x".repeat(5000)
    expect jot("change 1,3 {line}\nsave\n").exit_code == 0
    expect read_file("notes") == "{line}\n"
  })
}

test "a missing file is new, but a folder or a missing folder is refused" with scenarios {
  with_notes(() => {
    expect run_command("other") == CommandResult { stdout: "other: new file\n" }
    expect read_file("other") is none
    expect run_command(".") == CommandResult { exit_code: 2, stderr: "jot: .: it's a folder\n" }
    expect run_command("other/").stderr == "jot: other/: it's a folder\n"
    expect run_command("nowhere/notes").exit_code == 2
  })
}

test "save writes the text, and diff shows what it would change" with scenarios {
  with_notes(() => {
    expect jot("delete 1\ndiff\nsave\ndiff\nappend four\nsave\n") == CommandResult {
      stdout: """
        notes: 3 lines
        deleted line 1
          -   1  one
        saved 2 lines
        no lines differ
        inserted line 3
        saved 3 lines

        """,
    }

    expect read_file("notes") == "two\nthree\nfour\n"
  })
}

test "save creates a new file" with scenarios {
  with_notes(() => {
    expect run_command("other", input: "append hello\nsave\n").exit_code == 0
    expect read_file("other") == "hello\n"
  })
}

test "only overwrite replaces a file that someone else has changed or removed" with scenarios {
  with_notes(() => {
    running = start_jot(["delete 1"])
    if each(true, false) { write_file("notes", "theirs\n") } else { remove_file("notes") }
    theirs = read_file("notes")

    type_line(running, "save")
    expect running.stderr().contains("not saved: the file has changed")
    expect read_file("notes") == theirs

    type_line(running, "overwrite")
    expect read_file("notes") == "two\nthree\n"
  })
}

test "an acknowledged edit survives a power cut" with scenarios {
  with_notes(() => {
    _ = start_jot(["delete 1", "append four"])
    power_loss()
    expect recorded_texts() == ["two\nthree\nfour\n"]
    expect read_file("notes") == original
  })
}

test "an edit survives a power cut in another folder, even one that has been moved" with scenarios {
  with_notes(() => {
    main_host().run_function(() => io.make_folders("old"))
    running = start_command("old/notes", has_terminal: true)
    expect becomes_true(1m, () => running.stdout().ends_with("> "))
    if each(true, false) { main_host().run_function(() => io.rename("old", "new")) }
    if each(true, false) { main_host().run_function(() => io.make_folders("old")) }

    type_line(running, "append one")
    power_loss()
    expect recorded_texts() == ["one\n"]
  })
}

test "editing and saving go on in a folder that has taken the place of the first" with scenarios {
  scenarios.run(main, autostart: false, files: [("work/notes", original)], () => {
    running = start_command("work/notes", has_terminal: true)
    expect becomes_true(1m, () => running.stdout().ends_with("> "))
    type_line(running, "delete 1")
    is_moved = each(true, false)
    main_host().run_function(() => {
      if is_moved { io.rename("work", "backup") } else { io.remove_tree("work") }
      io.make_folders("work")
      io.save("work/notes", original)
    })

    for command in ["save", "append four", "save"] { type_line(running, command) }
    expect running.stderr() == ""
    expect read_file("work/notes") == "two\nthree\nfour\n"
    if is_moved { expect read_file("backup/notes") == original }
  })
}

test "nothing is left after looking, saving, or edits that cancel out" with scenarios {
  with_notes(() => {
    expect jot(each("print\n", "delete 1\nsave\n", "append x\ndelete 4\n")).exit_code == 0
    expect side_files().is_empty()
  })
}

test "an edit that can't be recorded isn't made, and later ones are" with scenarios {
  with_notes(() => {
    running = start_jot(["delete 1"])
    set_disk_fault(each(scenarios.DiskFault.full, scenarios.DiskFault.error))
    type_line(running, "append {"lost".repeat(1000)}")
    expect running.stderr().contains("not edited, since it couldn't be recorded")
    expect not running.stdout().contains("inserted")

    set_disk_fault(:ok)
    type_line(running, "append four")
    power_loss()
    expect recorded_texts() == ["two\nthree\nfour\n"]
  })
}

test "editing goes on after one failure at any step of the first edit" with scenarios {
  with_notes(() => {
    running = start_jot([])
    passed = each(0..10)
    main_host().edit_disk(disk => { disk.failing_changes = [passed] })
    type_line(running, "change 1 first")
    if passed == 9 { expect running.stderr() == "" }  // So no operation was left out.

    main_host().edit_disk(disk => { disk.failing_changes = [] })
    type_line(running, "change 1 second")
    power_loss()
    expect recorded_texts() == ["second\ntwo\nthree\n"]
  })
}

test "each way of leaving says whether there are unsaved edits" with scenarios {
  scenarios.run(main, autostart: false, files: [("list", "milk\neggs\n")], () => {
    (rest, exit_code, shown) = each(
      ("", 0, kept),
      ("delete 9\nsave\n", 1, kept),
      ("delete 3\nquit\n", 0, "deleted line 3\n"),
      ("save", 0, "saved 3 lines\n"),
    )
    ran = run_command("list", input: "append bread\n{rest}")
    expect ran.exit_code == exit_code and ran.stdout == "list: 2 lines\ninserted line 3\n{shown}"
    expect ran.stderr
      == if exit_code == 0 { "" } else { "jot: no such line: the text has 3 lines\n" }
  })
}

test "a recovery file that someone removes or empties is written again" with scenarios {
  with_notes(() => {
    running = start_jot(["delete 1"])
    if each(true, false) { remove_file(side_files()[0]) } else { write_file(side_files()[0], "") }
    if each(true, false) {
      type_line(running, "delete 1")
      expect recorded_texts() == ["three\n"]
    } else {
      running.type_text("quit\r")
      expect running.wait_for_exit(1m) == 0
      expect recorded_texts() == ["two\nthree\n"]
    }
  })
}

test "a recovery file that's written over, and keeps its size, is written again" with scenarios {
  with_notes(() => {
    running = start_jot(["delete 1"])
    name = side_files()[0]
    main_host().run_function(() => {
      file = io.open_to_write("./{name}")
      file.write_at(file.size() - 6, "??")
    })

    if each(true, false) {
      running.type_text("quit\r")
      expect running.wait_for_exit(1m) == 0
      expect recorded_texts() == ["two\nthree\n"]
    } else {
      type_line(running, "delete 1")
      expect recorded_texts() == ["three\n"]
    }
  })
}

test "a removed recovery file is written again even if the output has been closed" with scenarios {
  with_notes(() => {
    running = start_command("notes")
    running.type_text("delete 1\n")
    expect becomes_true(1m, () => running.stdout().contains("deleted"))
    remove_file(side_files()[0])
    running.close_output()
    running.type_text("print\n")
    expect running.wait_for_exit(1m) == 2
    expect recorded_texts() == ["two\nthree\n"]
  })
}

test "a removed recovery file is written again at a hangup, Ctrl-C or kill" with scenarios {
  with_notes(() => {
    running = start_jot(["delete 1"])
    running.type_text("append never entered")
    remove_file(side_files()[0])
    signal = each(SignalKind.hup, SignalKind.int, SignalKind.term)
    running.signal(signal)
    expect running.wait_for_exit(5s) == Int(signal.exit_code())
    expect recorded_texts() == ["two\nthree\n"] and read_file("notes") == original
  })
}

test "quitting on a full disk keeps the edits that were acknowledged" with scenarios {
  with_notes(() => {
    running = start_jot(["delete 1"])
    set_disk_fault(:full)
    type_line(running, "append {"lost".repeat(1000)}")
    running.type_text("quit\r")
    expect running.wait_for_exit(1m) == 0
    expect recorded_texts() == ["two\nthree\n"]
  })
}

test "quit is refused while the editor has the only copy of the edits" with scenarios {
  with_notes(() => {
    running = start_jot(["delete 1"])
    remove_file(side_files()[0])
    set_disk_fault(:error)
    type_line(running, "quit")
    expect running.stderr().contains("your unsaved edits can't be kept")

    set_disk_fault(:ok)
    running.close_input()
    expect running.wait_for_exit(1m) == 0
    expect recorded_texts() == ["two\nthree\n"]
  })
}

fn set_folder_mode(mode: Int) {
  main_host().run_function(() => file_details.chmod(".", mode))
}

test "if the edits can't be kept at the end of piped input, jot says so" with scenarios {
  with_notes(() => {
    running = start_command("notes")
    running.type_text("delete 1\n")
    expect becomes_true(1m, () => running.stdout().contains("deleted"))
    remove_file(side_files()[0])
    set_folder_mode(0o555)
    running.close_input()
    expect running.wait_for_exit(1m) == 2
    expect running.stderr().starts_with("jot: your unsaved edits can't be kept: .notes.jot-")
    expect running.stderr().ends_with(": access is denied\n")
  })
}

const kept = "your unsaved edits are kept for next time\n"

test "the edits are said to be kept even if the document has become unreadable" with scenarios {
  with_notes(() => {
    running = start_jot(["append four"])
    main_host().run_function(() => file_details.chmod("notes", 0o200))
    running.type_text("quit\r")
    expect running.wait_for_exit(1m) == 2
    expect running.stdout().ends_with(kept) and running.stderr() == "jot: notes: access is denied\n"

    main_host().run_function(() => file_details.chmod("notes", 0o644))
    expect offered().starts_with("session 1, from TODAY, 1 edit: safe to resume\n")
  })
}

type Trouble = nothing | unreadable_document | document_is_folder | failing_change(Int)

test "however jot leaves, it says that the edits are kept if it has made sure of them"
    with scenarios {
  with_notes(() => {
    running = start_command("notes")
    running.type_text("append four\n")
    expect becomes_true(1m, () => running.stdout().contains("inserted"))
    is_removed = each(true, false)
    if is_removed { remove_file(side_files()[0]) }

    others: List<Trouble> = [:nothing, :unreadable_document, :document_is_folder]
    trouble = each(others + List.filled_by(10, passed => Trouble.failing_change(passed)))
    match trouble {
      :nothing => {}
      :unreadable_document => main_host().run_function(() => file_details.chmod("notes", 0o200))
      :document_is_folder => main_host().run_function(() => {
        io.remove("notes")
        io.make_folders("notes")
      })
      :failing_change(passed) => main_host().edit_disk(disk => { disk.failing_changes = [passed] })
    }

    if each(true, false) { running.close_output() }
    running.type_text(each("", "quit\n", "print\n", "mistake\n"))
    running.close_input()
    expect running.wait_for_exit(1m) is not none

    main_host().edit_disk(disk => { disk.failing_changes = [] })
    power_loss()
    times_said = (running.stdout() + running.stderr()).count(kept)
    if times_said == 0 {
      // It could only have failed to write the recovery file again.
      expect is_removed
        and trouble is :failing_change(_)
        and not running.stderr().contains("jot: notes:")
        and running.stderr().contains("jot: your unsaved edits can't be kept: ")
      expect running.exit_code() == 2
    } else {
      expect times_said == 1 and can_be_recovered("{original}four\n")
    }
  })
}

test "edits that cancel out aren't called unsaved, even if their file can't be removed"
    with scenarios {
  with_notes(() => {
    running = start_jot(["append four", "delete 4"])
    set_folder_mode(0o555)
    running.type_text("quit\r")
    expect running.wait_for_exit(1m) == 2
    expect running.stderr().contains("access is denied") and not running.stdout().contains(kept)
  })
}

test "quit isn't fooled by a cut recovery file that a refused edit has filled" with scenarios {
  with_notes(() => {
    running = start_jot(["delete 1"])
    name = side_files()[0]
    main_host().run_function(() => io.open_to_write("./{name}").resize(0))
    set_folder_mode(0o555)
    type_line(running, "append {"lost".repeat(1000)}")
    running.type_text("quit\r")
    expect becomes_true(1m, () => running.stderr().contains("your unsaved edits can't be kept"))

    set_folder_mode(0o755)
    running.close_input()
    expect running.wait_for_exit(1m) == 0
    expect recorded_texts() == ["two\nthree\n"]
  })
}

test "an edit that was refused can't undo one that was acknowledged" with scenarios {
  with_notes(() => {
    running = start_jot(["append four"])
    set_disk_fault(:error_after(0))
    type_line(running, "delete 4")
    expect running.stderr().contains("not edited")

    if each(true, false) {
      running.signal(each(SignalKind.hup, SignalKind.kill))
    } else {
      running.type_text("quit\r")
    }

    expect running.wait_for_exit(1m) is not none
    set_disk_fault(:ok)
    expect offered().starts_with("session 1, from TODAY, 1 edit: safe to resume\n")
  })
}

test "quit is refused while a refused edit can't be taken out of the recovery file" with scenarios {
  with_notes(() => {
    running = start_jot(["append four"])
    set_folder_mode(0o555)
    main_host().edit_disk(disk => { disk.failing_changes = [1, 0] })  // the sync, and the cut
    type_line(running, "delete 4")
    expect recorded_texts() == [original]
    type_line(running, "quit")
    expect running.stderr().contains("your unsaved edits can't be kept")
    expect offered() == "1 session is open elsewhere\n"

    set_folder_mode(0o755)
    running.type_text("quit\r")
    expect running.wait_for_exit(1m) == 0
    expect recorded_texts() == ["{original}four\n"]
  })
}

test "a second quit doesn't trust a name that the first couldn't sync" with scenarios {
  with_notes(() => {
    running = start_jot(["delete 1"])
    remove_file(side_files()[0])
    passed = each(0..8)
    main_host().edit_disk(disk => { disk.failing_changes = [passed] })
    running.type_text("quit\r")
    if running.wait_for_exit(1m) is none {
      expect passed < 7  // So no operation was left out.
      set_disk_fault(:full)
      running.type_text("quit\r")
    }

    if running.wait_for_exit(1m) is none {
      expect running.stderr().count("your unsaved edits can't be kept") == 2
    } else {
      power_loss()
      expect recorded_texts() == ["two\nthree\n"]
    }
  })
}

test "a session is safe to resume while the file is as it started" with scenarios {
  with_notes(() => {
    abandon(["delete 1", "append four"])
    for _ in 0..2 {
      expect offered() == """
        session 1, from TODAY, 2 edits: safe to resume
          saving it would change the file:
          -   1  one
          +   3  four
        type history, resume or discard, and a session's number

        """
    }

    expect read_file("notes") == original
  })
}

test "a session is in conflict once the file has changed" with scenarios {
  with_notes(() => {
    abandon(["delete 1"])
    write_file("notes", "one\ntwo\n3\n")
    expect offered() == """
      session 1, from TODAY, 1 edit: in conflict
        since it began, the file has changed:
        -   3  three
        +   3  3
        saving it would change the file:
        -   1  one
        -   3  3
        +   2  three
        merge would find no clashes
      type history, resume or discard, and a session's number

      """

    remove_file("notes")
    expect offered().contains("in conflict\n  since it began, the file has been removed\n")
    expect not offered().contains("merge")
    expect read_file("notes") is none
  })
}

test "a session on a new file is in conflict once someone has created that" with scenarios {
  with_notes(() => {
    remove_file("notes")
    abandon(["append mine"])
    write_file("notes", "theirs\n")
    expect offered().contains("in conflict\n  since it began, the file has been created\n")
    expect jot("resume 1\nsave\n").stderr.contains("not saved: the file has changed")
    expect read_file("notes") == "theirs\n"
  })
}

test "a session is discarded only once the file is exactly its text" with scenarios {
  with_notes(() => {
    abandon(["delete 1"])
    for nearly in ["two\nthree", "two\r\nthree\r\n", "two\nthree\n\n", "two \nthree\n", ""] {
      write_file("notes", nearly)
      expect offered().contains("in conflict")
    }

    write_file("notes", "two\nthree\n")
    expect offered() == "the session from TODAY is already saved, and has been discarded\n"
    expect side_files().is_empty()
    expect jot("sessions\n").stdout == "notes: 2 lines\nno abandoned sessions\n"
  })
}

test "a session that's open elsewhere is left alone, even if it's already saved" with scenarios {
  with_notes(() => {
    running = start_jot(["append x", "delete 4", "sessions"])
    expect running.stdout().contains("no abandoned sessions")
    expect offered() == "1 session is open elsewhere\n"
    expect recorded_texts() == [original]
  })
}

test "damaged recovery files are kept, and a dead editor's draft isn't" with scenarios {
  with_notes(() => {
    abandon(["append x", "delete 4"])
    name = side_files()[0]
    write_file(name, concat([read_file_bytes(name) else [], "this was once an edit"]))
    write_file(".notes.jot-0000000000000001", "junk")
    write_file(".notes.jot-0000000000000002.draft", "jot rec")
    expect offered() == """
      left alone: .notes.jot-0000000000000001: it's damaged, or isn't a recovery file
      session 1, from TODAY, 2 edits: already saved
        the rest of its recovery file is damaged, and may have held more edits
      type history, resume or discard, and a session's number

      """
    expect side_files().sorted() == [".notes.jot-0000000000000001", name]
  })
}

test "a session can be resumed, lost again, resumed and saved" with scenarios {
  with_notes(() => {
    abandon(["delete 1"])
    abandon(["resume 1", "append four"])
    expect offered().starts_with("session 1, from TODAY, 2 edits: safe to resume\n")
    expect jot("resume 1\n").stdout
      .ends_with("resumed session 1: 3 lines\nyour unsaved edits are kept for next time\n")
    expect read_file("notes") == original

    expect jot("resume 1\nsave\n").exit_code == 0
    expect read_file("notes") == "two\nthree\nfour\n"
    expect side_files().is_empty()
  })
}

test "a resumed session that's in conflict takes an overwrite" with scenarios {
  with_notes(() => {
    abandon(["delete 1"])
    write_file("notes", "theirs\n")
    refused = jot("resume 1\nsave\n")
    expect refused.exit_code == 1 and refused.stdout.contains("2 lines, in conflict with the file")
    expect read_file("notes") == "theirs\n"

    expect jot("resume 1\noverwrite\n").exit_code == 0
    expect read_file("notes") == "two\nthree\n"
  })
}

test "sessions are numbered from the oldest, and only the named one goes" with scenarios {
  with_notes(() => {
    for line in ["a", "b", "c"] { abandon(["change 1,3 {line}"]) }
    ran = jot("discard 1\nresume 3\nrevert\nprint 1\ndiscard 3\n")
    expect ran.stdout.ends_with(
      "discarded session 1\nresumed session 3: 1 line\nreverted to the file's 3 lines\n   1  one\n"
    )
    expect ran.stderr == "jot: no such session: type sessions for a list\n"
    expect recorded_texts() == ["b\n"]
  })
}

test "a number means the session that was last shown with it" with scenarios {
  with_notes(() => {
    for line in ["a", "b", "c"] { abandon(["change 1,3 {line}"]) }
    running = start_jot([])
    expect jot("discard 1\n").exit_code == 0
    is_listed_again = each(true, false)
    if is_listed_again { type_line(running, "sessions") }

    (second, other) = if is_listed_again { ("c\n", "b\n") } else { ("b\n", "c\n") }
    shown = running.stdout().split_text("session 2, ").last() else ""
    expect shown.cut_text("+   1  ").1?.get(0) == second[0]

    if each(true, false) {
      type_line(running, "discard 2")
    } else {
      for command in ["resume 2", "save"] { type_line(running, command) }
      expect read_file("notes") == second
    }

    expect recorded_texts() == [other]
  })
}

test "resuming doesn't replace edits of one's own" with scenarios {
  with_notes(() => {
    abandon(["delete 1"])
    expect jot("delete 3\nresume 1\n").stderr.contains("save or revert your own edits first")
    expect recorded_texts().sorted() == ["one\ntwo\n", "two\nthree\n"]
  })
}

test "a session that was taken up since it was shown can't be resumed or discarded" with scenarios {
  with_notes(() => {
    abandon(["delete 1"])
    late = start_jot([])
    if each(true, false) {
      abandon(["resume 1", "append four"])
    } else {
      _ = start_jot(["resume 1"])
    }

    before = recorded_texts()
    type_line(late, each("resume 1", "discard 1"))
    expect late.stderr().contains("that session has been taken up elsewhere")
    expect recorded_texts() == before
  })
}

test "resuming drops a torn end, but leaves a damaged file as it is" with scenarios {
  with_notes(() => {
    abandon(["delete 1"])
    name = side_files()[0]
    is_damaged = each(true, false)
    spoiled = concat([
      read_file_bytes(name) else [],
      if is_damaged { "this was once an edit" } else { "torn" },
    ])
    write_file(name, spoiled)

    expect jot("resume 1\nappend four\nsave\n").exit_code == 0
    expect read_file("notes") == "two\nthree\nfour\n"
    expect read_file_bytes(name) == if is_damaged { some(spoiled) } else { none }
  })
}

test "a resumed session outlasts the discarding of its damaged file" with scenarios {
  with_notes(() => {
    abandon(["delete 1"])
    name = side_files()[0]
    write_file(name, concat([read_file_bytes(name) else [], "this was once an edit"]))

    running = start_jot(["resume 1", "sessions"])
    if each(true, false) { type_line(running, "discard 1") } else { _ = jot("discard 1\n") }
    power_loss()
    expect read_file_bytes(name) is none
    expect recorded_texts() == ["two\nthree\n"]
  })
}

// Leaves a session that belongs to user 65534, and returns its recovery file's name.
fn abandon_as_nobody(typed: [Str]) -> Text {
  abandon(typed)
  name = side_files()[0]
  main_host().run_function(() => file_details.chown("./{name}", 65534, 65534))
  name
}

test "another user's session is offered with their name, and resuming copies it" with scenarios {
  with_notes(() => {
    write_file("/etc/passwd", "root:x:0:0::/root:/bin/sh\nnobody:x:65534:65534::/:/bin/false\n")
    theirs = abandon_as_nobody(["append four"])
    before = read_file_bytes(theirs)
    shown = offered()

    expect jot("resume 1\nappend five\nquit\n").exit_code == 0
    expect read_file_bytes(theirs) == before
    expect shown.starts_with("session 1, from TODAY, 1 edit, by user nobody: safe to resume\n")
    expect offered().contains(", from TODAY, 1 edit, by user nobody: safe to resume\n")
    expect offered().contains(", from TODAY, 2 edits: safe to resume\n")
  })
}

test "another user's session isn't resumed unless it can be copied" with scenarios {
  with_notes(() => {
    theirs = abandon_as_nobody(["append four"])
    if each(true, false) {
      // A crash in the first edit leaves just a starting text.
      write_file(theirs, journal.encode(session.Session.new(Clock.now(), none)).bytes)
    }

    running = start_jot([])
    set_disk_fault(:full)
    for command in ["resume 1", "history"] { type_line(running, command) }
    expect running.stderr().contains("the disk is full") and running.stdout().contains("no edits")
    expect not running.stdout().contains("resumed") and side_files() == [theirs]

    set_disk_fault(:ok)
    type_line(running, "resume 1")
    power_loss()
    [first, second] = side_files() else panic("there's no copy")
    expect read_file_bytes(first) == read_file_bytes(second)
  })
}

table Step  | command: Str {
  append    | "append x"
  delete    | "delete 4"
  save      | "save"
  overwrite | "overwrite"
  revert    | "revert"
  resume    | "resume 1"
}

type Steps = List<Step> where it.size <= 6

// What its owner would find of a recovery file. This fails if an editor has it locked.
fn state_of(name: Str) -> (List<u8>, Int, Int, Int) {
  main_host().run_function(() => {
    file = io.open("./{name}")
    file.lock(wait: 0s, shared: true)
    details = file_details.metadata_of(file)
    (file.read_all(), details.inode, details.user, details.mode)
  })
}

test "whatever follows resuming another user's session, it stays as it was" (
  steps: Steps,
  leaving: Leaving,
) with scenarios {
  with_notes(() => {
    theirs = abandon_as_nobody(["append four"])
    before = state_of(theirs)
    running = start_jot(["resume 1"])
    for step in steps {
      type_line(running, step.command)
      expect state_of(theirs) == before
    }

    leaving.end(running)
    expect state_of(theirs) == before
  })
}

test "history shows the edits in the order they were made" with scenarios {
  with_notes(() => {
    write_file("notes", "one\ntwo\nthree")
    abandon(["append four", "change 2 2", "delete 1,2"])
    expected = """
      edit 1:
        -   3  three (no line ending)
        +   3  three
        +   4  four
      edit 2:
        -   2  two
        +   2  2
      edit 3:
        -   1  one
        -   2  2

      """
    expect jot("history\nhistory 1\n").stdout.ends_with("no edits\n{expected}")
    expect jot("resume 1\nhistory\n").stdout.contains(expected)
  })
}

// The notes after appending the first `count` of the lines a, b and c.
fn with_appended(count: Int) -> Text { "{original}{"a\nb\nc\n".first_bytes(2 * count)}" }

// Does what the user would do next, and checks that it gets back the acknowledged lines. The one
// after them may have been recorded too.
fn expect_recovery_of(acknowledged: Int) {
  ran = jot("resume 1\nsave\n")
  expect ran.stderr
    == if ran.stdout.contains("session 1") {
      ""
    } else {
      "jot: no such session: type sessions for a list\n"
    }

  saved = read_file("notes")
  expect saved == with_appended(acknowledged) or saved == with_appended(acknowledged + 1)

  // A power cut can bring back a file whose removal was interrupted, for the next run to tidy. Only
  // one that has been garbled is left for the user to discard.
  power_loss()
  _ = offered()
  expect read_file("notes") == saved
  for name in side_files() {
    expect journal.replay(read_file_bytes(name) else [])?.ending == :damaged
  }
}

test "whatever fails, acknowledged edits are recovered and the file is unchanged" with scenarios {
  with_notes(() => {
    ran = simulate(() => jot("append a\nappend b\nappend c\n"))
    if each(true, false) { power_loss() }
    expect read_file("notes") == original
    expect_recovery_of(ran.stdout.count("inserted line"))
  })
}

test "whatever fails in resuming and saving, nothing acknowledged is lost" with scenarios {
  with_notes(() => {
    abandon(["append a"])
    ran = simulate(() => jot("resume 1\nappend b\nsave\n"))
    if each(true, false) { power_loss() }
    expect read_file("notes") == with_appended(2)
      or (read_file("notes") == original and not ran.stdout.contains("saved 5 lines"))
    expect_recovery_of(1 + ran.stdout.count("inserted line"))
  })
}

test "a session that's carried on after a failure survives the next power cut" with scenarios {
  with_notes(() => {
    abandon(["append a"])
    _ = simulate(() => jot("resume 1\nappend {"b".repeat(5000)}\n"))
    _ = start_jot(["resume 1", "append c"])
    before = recorded_texts()
    power_loss()
    expect recorded_texts() == before and before.any(text => text.ends_with("\nc\n"))
  })
}

// What another program may do to a recovery file. `at` is a place in it, from 0 for its first byte
// to 255 for its last.
type Meddling = removed | replaced | cut(at: u8) | written_over(at: u8) | extended

fn Meddling.happen_to(self, name: Str) {
  contents = read_file_bytes(name) else []
  if contents.is_empty() { return }

  last = contents.size - 1
  path: Path = "./{name}"
  main_host().run_function(() => match self {
    :removed => io.remove(path)
    :replaced => io.save(path, "something else")
    :cut(at) => io.open_to_write(path).resize(last * Int(at) / 255)
    :written_over(at) => {
      offset = last * Int(at) / 255
      io.open_to_write(path).write_at(offset, [~contents[offset]])
    }
    :extended => io.open_to_write(path).add("something more")
  })
}

type Syncs = Int where 0 <= it <= 3
type Event = typing | typing_as_disk_fails(after: Syncs) | meddling(Meddling)
type Events = List<Event> where it.size <= 8
type Stop = SignalKind where it is :hup | :int | :term | :quit | :xcpu
type Leaving = quit | end_of_input | signal(Stop)

fn Leaving.end(self, running: HostProcess) {
  match self {
    :quit => running.type_text("quit\r")
    :end_of_input => running.close_input()
    :signal(kind) => running.signal(kind)
  }

  expect running.wait_for_exit(1m) == if self is :signal(kind) { Int(kind.exit_code()) } else { 0 }
}

// Whether the next run would offer a session with this text.
fn can_be_recovered(text: Str) -> Bool {
  side_files().any(name => {
    not name.ends_with(".draft")
      and journal.replay(read_file_bytes(name) else [])?.session.text == text.bytes
  })
}

test "whatever has happened, each edit and leaving make the whole text recoverable" (
  events: Events,
  leaving: Leaving,
) with scenarios {
  with_notes(() => {
    running = start_jot(["append first"])
    var text = "{original}first\n"
    for number, event in events {
      match event {
        :typing => {
          type_line(running, "append {number}")
          text.add("{number}\n")
          expect can_be_recovered(text)
        }
        :typing_as_disk_fails(syncs) => {
          (was_recoverable, inserted) = (can_be_recovered(text), running.stdout().count("inserted"))
          set_disk_fault(:error_after(syncs))
          type_line(running, "append {number}")
          set_disk_fault(:ok)
          is_acknowledged = running.stdout().count("inserted") > inserted
          if is_acknowledged { text.add("{number}\n") }
          if is_acknowledged or was_recoverable { expect can_be_recovered(text) }
        }
        :meddling(meddling) => for name in side_files() { meddling.happen_to(name) }
      }
    }

    leaving.end(running)
    expect can_be_recovered(text) and read_file("notes") == original
  })
}

test "a signal at any point in the work leaves every acknowledged edit recoverable" with scenarios {
  with_notes(() => {
    running = start_command("notes")
    running.type_text("append a\n")
    expect becomes_true(1m, () => running.stdout().contains("inserted"))
    remove_file(side_files()[0])

    (command, operation) = (each("append b", "sessions", "save", "quit"), each(1..=70))
    (exit_code, was_signaled) = sim.pause_at_file_operation(
      operation,
      1s,
      () => {
        running.type_text("{command}\n")
        running.close_input()
        running.wait_for_exit(1m)
      },
      _ => running.signal(:term),
    )

    if operation == 70 { expect was_signaled is none }  // So no operation was left out.
    expect exit_code == if was_signaled is none { 0 } else { 143 }
    expect running.stderr() == ""
    power_loss()
    expect read_file("notes") == original or command == "save"
    expect_recovery_of(running.stdout().count("inserted line"))
  })
}

// The ways in which the link `work` comes to lead to another folder.
type Replacing = moving | removing | relinking
type WorkEvent = typing | saving | replacing(Replacing)
type WorkEvents = List<WorkEvent> where it.size <= 8

// Makes a folder with these notes, and has `work` lead to it.
fn set_up_work(folder: Str, notes: Str) {
  io.make_folders("./{folder}")
  io.save("./{folder}/notes", notes)
  io.remove("work")
  file_details.make_symlink_below(io.Folder.open_to_edit("."), "work", folder)
}

test "the document is the one that its path leads to, whatever has happened to its folder" (
  events: WorkEvents,
) with scenarios {
  scenarios.run(main, autostart: false, () => {
    var text = "{original}", saved = "{original}", folder = "first"
    main_host().run_function(() => set_up_work(folder, saved))
    running = start_command("work/notes", has_terminal: true)
    expect becomes_true(1m, () => running.stdout().ends_with("> "))

    for number, event in events {
      match event {
        :typing => {
          type_line(running, "append {number}")
          text.add("{number}\n")
        }
        :saving => {
          type_line(running, "save")
          saved = text
        }
        :replacing(how) => main_host().run_function(() => {
          match how {
            :moving => io.rename("./{folder}", "./moved-{number}")
            :removing => io.remove_tree("./{folder}")
            :relinking => folder = "linked-{number}"
          }

          set_up_work(folder, saved)
        })
      }

      expect running.stderr() == ""
      expect main_host().run_function(() => io.read_text("work/notes")) == saved
    }

    running.close_input()
    expect running.wait_for_exit(1m) == 0
    if text != saved {
      expect run_command("work/notes", input: "resume 1\nsave\n").exit_code == 0
    }

    expect main_host().run_function(() => io.read_text("work/notes")) == text
  })
}

test "a session isn't lost to a matching file that was never synced" with scenarios {
  with_notes(() => {
    abandon(["append a"])
    main_host().run_function(() => io.save("notes", with_appended(1), durable: false))
    _ = simulate(() => jot(""))
    power_loss()
    expect read_file("notes") == with_appended(1) or recorded_texts() == [with_appended(1)]
  })
}

// Whether a line is in the file, or in a session that can be recovered.
fn is_kept(line: Str) -> Bool {
  (recorded_texts() + [read_file("notes") else ""]).any(text => text.lines().has(line))
}

table Visit | before: Str  | after: Str {
  edits     | ""           | ""
  saves     | ""           | "save\n"
  resumes   | "resume 1\n" | "save\n"
}

// Appends a line. The run may be refused only for what another editor has done.
fn Visit.run(self, line: Str) -> Bool {
  ran = jot("{@before}append {line}\n{@after}")
  refusals = ["changed", "taken up elsewhere", "no such session"]
  expect ran.exit_code == 0
    or (ran.exit_code == 1 and refusals.any(why => ran.stderr.contains(why)))
  expect not ran.stdout.contains("left alone") and not ran.stderr.contains("not edited")
  ran.stdout.contains("inserted line")
}

test "an editor can run at any point in another's work" with scenarios {
  set_time_limit(120s)
  with_notes(() => {
    abandon(["append old"])
    (first, second, operation) = (each(Visit.all), each(Visit.all), each(1..=130))
    (has_first, has_second) = sim.pause_at_file_operation(
      operation,
      10s,  // A save that's held up for a minute gives up with `busy`.
      () => first.run("first"),
      _ => second.run("second"),
    )

    if operation == 130 { expect has_second is none }  // So no operation was left out.
    expect is_kept("old")
    expect is_kept("first") == has_first
    expect is_kept("second") == (has_second == true)
  })
}

test "three editors at once lose no acknowledged line" with scenarios {
  with_notes(() => {
    abandon(["append old"])
    visits = [Visit.resumes, Visit.resumes, Visit.saves]
    acknowledged = simulate(only: [], () => tasks.map_index(3, i => visits[i].run("line {i}")))
    expect is_kept("old")
    for i, was_acknowledged in acknowledged { expect is_kept("line {i}") == was_acknowledged }
  })
}

test "a document that's named like its own draft isn't removed" with scenarios {
  name = "{".".repeat(201)}~3726016316771171.jot-3034100000000000.draft"  // It has its own CRC.
  with_notes(() => {
    write_file(name, original)
    expect run_command(name).exit_code == 0
    expect read_file(name) == original
  })
}

const shopping = "milk\neggs\ntea\nrice\n"
const shopping_changed = "milk\nduck eggs\ntea\n"
const two_edits: List<Str> = ["change 1 oat milk", "append bread"]

fn with_shopping(scene: fn()) {
  scenarios.run(main, autostart: false, files: [("notes", shopping)], scene)
}

// Types a command, and returns what it printed to standard output and standard error.
fn reply_to(running: HostProcess, command: Str) -> Text {
  (shown, reported) = (running.stdout().size, running.stderr().size)
  type_line(running, command)
  "{running.stdout()[shown..].trim_suffix("> ")}{running.stderr()[reported..]}"
}

test "with the file as it was, there's nothing to merge, and nothing is recorded" with scenarios {
  scenarios.run(main, autostart: false, files: [("notes", "milk\neggs\n")], () => {
    (typed, shown) = each(
      (
        "append bread\nclashes\nmerge\nmerge theirs\nhistory\nsave\n",
        "inserted line 3\nno clashes\nnothing to merge\nnothing to merge\n"
          + "edit 1:\n  +   3  bread\nsaved 3 lines\n",
      ),
      ("merge both\nmerge mine\nhistory\n", "nothing to merge\nnothing to merge\nno edits\n"),
    )
    expect jot(typed) == CommandResult { stdout: "notes: 2 lines\n{shown}" }
    expect side_files().is_empty()

    expect run_command("new", input: "append milk\nmerge\nclashes\nprint\n") == CommandResult {
      stdout: "new: new file\ninserted line 1\nnothing to merge\nno clashes\n   1  milk\n{kept}",
    }
  })
}

test "any other word after merge is a usage mistake" with scenarios {
  scenarios.run(main, autostart: false, files: [("notes", "milk\neggs\n")], () => {
    expect jot("delete 1\nmerge all\nsave\n") == CommandResult {
      exit_code: 1,
      stdout: "notes: 2 lines\ndeleted line 1\n{kept}",
      stderr: "jot: usage: merge [CHOICE]\n",
    }
  })
}

test "a merge is recovered as one more edit, and counts as the session's start" with scenarios {
  with_shopping(() => {
    abandon(two_edits)
    write_file("notes", shopping_changed)
    expect offered().contains("\n  merge would find no clashes\ntype history")
    heading = jot("").stdout.cut_text(", 2 edits: in conflict\n").0
    expect tasks.sleep(1h) is :woke

    running = start_jot(["resume 1"])
    expect reply_to(running, "merge") == "merged: 4 lines\n"
    expect reply_to(running, "merge") == "nothing to merge\n"
    power_loss()
    expect read_file("notes") == shopping_changed
    expect jot("history 1\n").stdout == """
      {heading}, 3 edits: safe to resume
        saving it would change the file:
        -   1  milk
        +   1  oat milk
        +   4  bread
      type history, resume or discard, and a session's number
      edit 1:
        -   1  milk
        +   1  oat milk
      edit 2:
        +   5  bread
      edit 3 (merge):
        -   2  eggs
        +   2  duck eggs
        -   4  rice

      """

    expect jot("resume 1\nsave\n").exit_code == 0
    expect read_file("notes") == "oat milk\nduck eggs\ntea\nbread\n"
  })
}

test "a clash is merged only by a choice, and then a plain save succeeds" with scenarios {
  with_shopping(() => {
    running = start_jot(two_edits)
    write_file("notes", "milk\neggs\nrice\njam\n")
    recorded = read_file_bytes(side_files()[0])
    expect reply_to(running, "merge")
      == "jot: not merged: 1 clash (see clashes, then merge mine, theirs or both)\n"
    expect reply_to(running, "clashes") == "clash 1:\n  -   4  jam\n  +   5  bread\n"
    expect read_file_bytes(side_files()[0]) == recorded

    (choice, end) = each(("mine", "bread\n"), ("theirs", "jam\n"), ("both", "jam\nbread\n"))
    expect reply_to(running, "merge {choice}") == "merged: {3 + end.count("\n")} lines\n"
    if each(true, false) {
      type_line(running, "save")
      expect read_file("notes") == "oat milk\neggs\nrice\n{end}"
    } else {
      write_file("notes", shopping)
      expect reply_to(running, "save")
        == "jot: not saved: the file has changed since this session began "
          + "(see diff, merge and overwrite)\n"
      expect read_file("notes") == shopping
    }
  })
}

test "a second session can be merged once the first has been saved" with scenarios {
  with_shopping(() => {
    first = start_jot(["append bread"])
    second = start_jot(["change 4 brown rice", "append bread"])
    for running in [first, second] { Leaving.quit.end(running) }
    expect jot("resume 1\nsave\n").exit_code == 0

    ran = jot("resume 1\nclashes\nmerge mine\nsave\n")
    expect ran.stdout.cut_text("in conflict with the file\n").1 == """
      clash 1:
        -   4  rice
        -   5  bread
        +   4  brown rice
        +   5  bread
      merged: 5 lines
      saved 5 lines

      """
    expect read_file("notes") == "milk\neggs\ntea\nbrown rice\nbread\n"
    expect side_files().is_empty()
  })
}

test "an offer counts the clashes that a merge finds" with scenarios {
  with_shopping(() => {
    abandon(two_edits)
    (file, clashes) = each(("{shopping}jam\n", "1 clash"), ("eggs\ntea\nrice\njam\n", "2 clashes"))
    write_file("notes", file)
    ran = jot("resume 1\nmerge\n")
    expect ran.stdout.contains("\n  merge would find {clashes}\ntype history")
    expect ran.exit_code == 1 and ran.stderr.starts_with("jot: not merged: {clashes} (see")
  })
}

test "help lists merge and clashes" with scenarios {
  with_notes(() => {
    expect jot("help\n").stdout.contains(each(" merge [CHOICE] ", " clashes  "))
  })
}

test "a line that both sides add is taken once, and a removed file isn't merged" with scenarios {
  with_shopping(() => {
    running = start_jot(["append bread"])
    is_removed = each(true, false)
    if is_removed {
      remove_file("notes")
      expect reply_to(running, each("merge", "merge mine", "clashes"))
        == "jot: the file has been removed\n"
    } else {
      write_file("notes", "figs\n{shopping}bread\n")
      expect reply_to(running, "clashes") == "no clashes\n"
      expect reply_to(running, "merge") == "merged: 6 lines\n"
    }

    Leaving.quit.end(running)
    expect recorded_texts() == if is_removed { ["{shopping}bread\n"] } else { [] }
  })
}

test "a later merge and a later offer start from the file as it was merged" with scenarios {
  with_notes(() => {
    remove_file("notes")
    running = start_jot(["append mine"])
    write_file("notes", "theirs\n")
    for command in ["merge both", "delete 1"] { type_line(running, command) }
    write_file("notes", "first\ntheirs\n")
    expect reply_to(running, "merge") == "merged: 2 lines\n"
    Leaving.quit.end(running)
    expect recorded_texts() == ["first\nmine\n"]

    write_file("notes", "theirs\n")
    expect offered()
      .contains("4 edits: in conflict\n  since it began, the file has changed:\n  -   1  first\n")
  })
}

test "with no edits, merge takes the file's text, and there are still none" with scenarios {
  with_notes(() => {
    // A crash in the first edit leaves just a starting text.
    bare = session.Session.new(Clock.now(), copy original.bytes)
    write_file(".notes.jot-0000000000000001", journal.encode(bare).bytes)
    write_file("notes", "first\n")
    is_resumed = each(true, false)
    running = start_jot([if is_resumed { "resume 1" } else { "discard 1" }])
    write_file("notes", "theirs\n")
    if each(true, false) { set_disk_fault(:full, optional: not is_resumed) }
    expect reply_to(running, "merge") == "merged: 1 line\n"
    expect reply_to(running, "history") == "no edits\n"

    set_disk_fault(:ok)
    type_line(running, "append mine")
    power_loss()
    expect offered().starts_with("session 1, from TODAY, 1 edit: safe to resume\n")
    expect recorded_texts() == ["theirs\nmine\n"]
  })
}

test "with no edits, a merge leaves no recovery file" with scenarios {
  with_notes(() => {
    running = start_jot([])
    main_host().edit_disk(disk => { disk.failing_changes = [each(0..10)] })
    type_line(running, "append x")
    main_host().edit_disk(disk => { disk.failing_changes = [] })
    if running.stdout().contains("inserted") { type_line(running, "revert") }

    write_file("notes", "theirs\n")
    type_line(running, "merge")
    Leaving.quit.end(running)
    expect recorded_texts().is_empty() and not running.stdout().contains(kept)
  })
}

test "a recovery file from before there were merges can be merged" with scenarios {
  records = codec.from_hex(
    [
      "210000000000000034aa14c882f461e76a536d696c6b0a656767730a7465610a726963650a1e98b7c22d6464",
      "06ffe170fe13000000000000005ed60bc583ad42faa6bbd000496f6174206d696c6b0a0513daa57c10000000",
      "000000003694059883ad42faa6bbd0174662726561640a0033b46546",
    ].join("")
  ) else panic("that isn't hex")

  with_shopping(() => {
    write_file(".notes.jot-0000000000000001", concat(["jot recovery file 1\n", records]))
    write_file("notes", shopping_changed)
    abandon(["resume 1", "merge"])
    expect jot("resume 1\nsave\n").exit_code == 0
    expect read_file("notes") == "oat milk\nduck eggs\ntea\nbread\n"
  })
}

// Checks that the session of `two_edits` has all of its merge with `shopping_changed`, or none.
fn expect_merge_whole_or_absent(is_acknowledged: Bool) {
  expect read_file("notes") == shopping_changed
  ran = jot("resume 1\nhistory\nmerge\nsave\n")
  expect ran.exit_code == 0
  expect ran.stdout.contains("edit 1:\n  -   1  milk\n  +   1  oat milk\nedit 2:\n  +   5  bread\n")

  is_there = ran.stdout.contains("edit 3 (merge):\n")
  expect is_there or not is_acknowledged
  expect ran.stdout.contains(
    if is_there { "3 edits: safe to resume" } else { "2 edits: in conflict" }
  )
  expect ran.stdout.contains("nothing to merge") == is_there
  expect read_file("notes") == "oat milk\nduck eggs\ntea\nbread\n"
}

test "whatever fails, a merge is there whole or not at all, after the earlier edits"
    with scenarios {
  with_shopping(() => {
    abandon(two_edits)
    write_file("notes", shopping_changed)
    ran = simulate(() => jot("resume 1\nmerge\n"))
    if each(true, false) { power_loss() }
    expect_merge_whole_or_absent(ran.stdout.contains("merged: 4 lines"))
  })
}

test "a merge that can't be recorded isn't made" with scenarios {
  with_shopping(() => {
    running = start_jot(two_edits)
    write_file("notes", "{"long".repeat(2000)}\n{shopping}")
    set_disk_fault(each(scenarios.DiskFault.full, scenarios.DiskFault.error))
    expect reply_to(running, "merge").starts_with("jot: not edited, since it couldn't be recorded")

    set_disk_fault(:ok)
    expect reply_to(running, "save").starts_with("jot: not saved: the file has changed")
    expect reply_to(running, "print 1") == "   1  oat milk\n"
    Leaving.quit.end(running)
    write_file("notes", shopping_changed)
    expect offered().contains("2 edits: in conflict")
    expect_merge_whole_or_absent(false)
  })
}

test "a signal at any point in a merge leaves it whole or absent" with scenarios {
  with_shopping(() => {
    running = start_command("notes")
    running.type_text("{two_edits.join("\n")}\n")
    expect becomes_true(1m, () => running.stdout().contains("inserted"))
    write_file("notes", shopping_changed)
    if each(true, false) { remove_file(side_files()[0]) }

    operation = each(1..=70)
    (exit_code, was_signaled) = sim.pause_at_file_operation(
      operation,
      1s,
      () => {
        running.type_text("merge\n")
        running.close_input()
        running.wait_for_exit(1m)
      },
      _ => running.signal(:term),
    )

    if operation == 70 { expect was_signaled is none }  // So no operation was left out.
    expect exit_code == if was_signaled is none { 0 } else { 143 }
    expect running.stderr() == ""
    power_loss()
    expect_merge_whole_or_absent(running.stdout().contains("merged: 4 lines"))
  })
}

test "another editor can save at any point in a merge, and no line is lost" with scenarios {
  with_notes(() => {
    abandon(["insert 1 mine"])
    write_file("notes", "{original}theirs\n")
    operation = each(1..=130)
    (merging, other) = sim.pause_at_file_operation(
      operation,
      10s,
      () => jot("resume 1\nmerge\nsave\n"),
      _ => jot("append other\nsave\n"),
    )

    if operation == 130 { expect other is none }  // So no operation was left out.
    expect merging.exit_code == 0 or merging.stderr.contains("changed")
    saved = (read_file("notes") else "").lines()
    expect saved.has("theirs") and is_kept("mine") and saved.has("mine") == (merging.exit_code == 0)
    expect saved.has("other") == (other?.exit_code == 0)
  })
}

test "an export copies the text, and the session goes on as it was" with scenarios {
  scenarios.run(main, autostart: false, files: [("list", "milk\neggs\n")], () => {
    expect run_command("list", input: "append bread\nexport draft\nhistory\n") == CommandResult {
      stdout: "list: 2 lines\ninserted line 3\nexported 3 lines to draft\n"
        + "edit 1:\n  +   3  bread\n{kept}",
    }

    expect run_command("draft", input: "print\n")
      == CommandResult { stdout: "draft: 3 lines\n   1  milk\n   2  eggs\n   3  bread\n" }
    expect read_file("list") == "milk\neggs\n" and recorded_texts() == ["milk\neggs\nbread\n"]
    expect run_command("list", input: "help\n").stdout.contains(" export NAME ")
  })
}

test "an export replaces a file, whose name starts from where jot was run" with scenarios {
  scenarios.run(
    main,
    autostart: false,
    files: [("home/list", "milk\neggs\n"), ("old/my list", "tea\nrice\njam\n")],
    () => {
      input = "export old/my list\ndelete 1\nexport   old/my list \ndiff\nrevert\n"
      expect run_command("home/list", input: input) == CommandResult {
        stdout: """
          list: 2 lines
          exported 2 lines to old/my list
          deleted line 1
          exported 1 line to old/my list
            -   1  milk
          reverted to the file's 2 lines

          """,
      }

      expect run_command("'old/my list'", input: "print\n")
        == CommandResult { stdout: "my list: 1 line\n   1  eggs\n" }
    },
  )
}

test "an empty text can be exported" with scenarios {
  with_notes(() => {
    expect run_command("new", input: "export empty\nhistory\n")
      == CommandResult { stdout: "new: new file\nexported 0 lines to empty\nno edits\n" }
    expect run_command("empty", input: "print\n") == CommandResult { stdout: "empty: 0 lines\n" }
    expect read_file("new") is none and side_files().is_empty()
  })
}

test "a session in conflict can be exported, and is still in conflict" with scenarios {
  with_notes(() => {
    running = start_jot(["delete 1"])
    write_file("notes", "theirs\n")
    expect reply_to(running, "export draft") == "exported 2 lines to draft\n"
    expect reply_to(running, "save").starts_with("jot: not saved: the file has changed")
    expect read_file("draft") == "two\nthree\n" and read_file("notes") == "theirs\n"
  })
}

test "an export needs a name and its folder" with scenarios {
  scenarios.run(main, autostart: false, files: [("list", "milk\neggs\n")], () => {
    expect run_command("list", input: "export  \n") == CommandResult {
      exit_code: 1,
      stdout: "list: 2 lines\n",
      stderr: "jot: usage: export NAME\n",
    }

    expect run_command("list", input: "append bread\nexport nowhere/draft\nsave\n")
      == CommandResult {
        exit_code: 1,
        stdout: "list: 2 lines\ninserted line 3\n{kept}",
        stderr: "jot: not exported: nowhere/draft: no such file or folder\n",
      }
  })
}

fn expect_refused_as_document(running: HostProcess, name: Str) {
  expect reply_to(running, "export {name}")
    == "jot: not exported: {name}: it's the document, which only save and overwrite write\n"
}

test "an export doesn't write the document, by any path" with scenarios {
  with_notes(() => {
    main_host().run_function(() => {
      io.make_folders("sub")
      file_details.make_symlink("notes", "link")
      file_details.make_symlink(".", "here")
    })

    running = start_jot(["delete 1"])
    if each(true, false) { remove_file("notes") }
    before = read_file("notes")
    for name in ["notes", "./notes", "sub/../notes", "link", "here/link"] {
      expect_refused_as_document(running, name)
    }

    expect reply_to(running, "export sub/notes") == "exported 2 lines to sub/notes\n"
    expect read_file("notes") == before
  })
}

test "nor does it once the document's folder has moved, or its name is a link" with scenarios {
  scenarios.run(main, autostart: false, files: [("work/notes", original)], () => {
    running = start_command("work/notes", has_terminal: true)
    expect becomes_true(1m, () => running.stdout().ends_with("> "))
    is_linked = each(true, false)
    main_host().run_function(() => {
      io.rename("work", "moved")
      if is_linked {
        io.make_folders("work")
        file_details.make_symlink("../moved/notes", "work/notes")
      }
    })

    expect_refused_as_document(running, "moved/notes")
    if is_linked { expect_refused_as_document(running, "work/notes") }
    expect read_file("moved/notes") == original
  })
}

test "a name in capitals is the document's only on a disk that ignores case" with scenarios {
  with_notes(() => {
    ignores_case = each(true, false)
    main_host().edit_disk(disk => { disk.ignores_case = ignores_case })
    expect jot("delete 1\nexport NOTES\n").exit_code == if ignores_case { 1 } else { 0 }
    expect read_file("notes") == original
  })
}

test "an export takes the place of no recovery file, whoever's it is" with scenarios {
  with_notes(() => {
    abandon(["append abandoned"])
    expect run_command("other", input: "append other\n").exit_code == 0
    _ = start_jot(["append elsewhere"])
    running = start_jot(["append mine"])
    before = recorded_texts()

    // The next run would remove a file that's named like a draft.
    for name in side_files() + [".notes.jot-0000000000000001.draft"] {
      main_host().run_function(() => {
        io.remove("link")
        file_details.make_symlink_below(io.Folder.open_to_edit("."), "link", name)
      })

      for typed in [name, "link"] {
        expect reply_to(running, "export {typed}")
          == "jot: not exported: {typed}: that name is for a recovery file\n"
      }
    }

    expect recorded_texts() == before and side_files().size == 4
  })
}

test "an acknowledged export has exactly the text after a power cut" (text: List<u8>)
    with scenarios {
  with_notes(() => {
    write_file("notes", text)
    expect reply_to(start_jot([]), "export draft").starts_with("exported ")
    power_loss()
    expect read_file_bytes("draft") == text
  })
}

test "whatever fails, an export is whole or absent, and the edits are kept" with scenarios {
  with_notes(() => {
    abandon(["append a"])
    if each(true, false) { expect jot("export draft\n").exit_code == 0 }
    before = read_file("draft")
    ran = simulate(() => jot("resume 1\nexport draft\n"))
    if each(true, false) { power_loss() }
    expect read_file("draft") == with_appended(1)
      or (read_file("draft") == before and not ran.stdout.contains("exported"))
    expect read_file("notes") == original and recorded_texts() == [with_appended(1)]

    // What a failed export leaves behind doesn't get in the next one's way.
    _ = start_jot(["resume 1", "export draft"])
    power_loss()
    expect read_file("draft") == with_appended(1)
  })
}

test "a signal at any point in an export leaves it whole or absent" with scenarios {
  with_notes(() => {
    write_file("draft", "old\n")
    running = start_command("notes")
    running.type_text("append a\n")
    expect becomes_true(1m, () => running.stdout().contains("inserted"))
    remove_file(side_files()[0])

    operation = each(1..=90)
    (exit_code, was_signaled) = sim.pause_at_file_operation(
      operation,
      1s,
      () => {
        running.type_text("export draft\n")
        running.close_input()
        running.wait_for_exit(1m)
      },
      _ => running.signal(:term),
    )

    if operation == 90 { expect was_signaled is none }  // So no operation was left out.
    expect exit_code == if was_signaled is none { 0 } else { 143 }
    expect running.stderr() == ""
    power_loss()
    expect read_file("draft") == with_appended(1)
      or (read_file("draft") == "old\n" and not running.stdout().contains("exported"))
    expect recorded_texts() == [with_appended(1)]
  })
}

test "of two exports to one name at once, one is there whole" with scenarios {
  with_notes(() => {
    write_file("other", "other\n")
    operation = each(1..=90)
    (first, second) = sim.pause_at_file_operation(
      operation,
      10s,
      () => jot("export draft\n"),
      _ => run_command("other", input: "export draft\n"),
    )

    if operation == 90 { expect second is none }  // So no operation was left out.
    expect first.exit_code == 0 and (second is none or second?.exit_code == 0)
    expect read_file("draft") == original or read_file("draft") == "other\n"
  })
}

test "a plain save doesn't overwrite what another editor exports at any point in it"
    with scenarios {
  with_notes(() => {
    write_file("other", "other\n")
    (is_save_first, operation) = (each(true, false), each(1..=130))
    (first, second) = sim.pause_at_file_operation(
      operation,
      10s,
      () => save_or_export(is_save_first),
      _ => save_or_export(not is_save_first),
    )

    if operation == 130 { expect second is none }  // So no operation was left out.
    is_exported = if is_save_first { second == true } else { first }
    expect (read_file("notes") else "").starts_with("other\n") == is_exported
    expect first or second == true
  })
}

fn save_or_export(is_save: Bool) -> Bool {
  ran = if is_save {
    jot("append mine\nsave\n")
  } else {
    run_command("other", input: "export notes\n")
  }

  ran.exit_code == 0
}
