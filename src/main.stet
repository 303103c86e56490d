// jot FILE
//
// Reads commands from standard input, and passes them to the editor.
import cli
import file_changes
import file_details
import io
import net { Net }
import sockets { Signals }
import system
import tasks
import unix { Terminal }
import ./commands
import ./document { Document }
import ./editor { Editor, NotKept, Parting, Refusal }
import ./export
import ./output { Output }
import ./recovery
import ./stopping

// The document is written only while a save or an overwrite that the user typed is carried out.
claim before Document.replace(_, _, _) inside obey {
  last commands.parse returned command and command is :save | :overwrite
}

claim never uses file_changes.Snapshot.replace_if_unchanged except [Document.replace]

// A recovery file is removed only when the user asks, or when `discard_if_saved` finds it saved.
claim before recovery.Abandoned.discard(_, _) inside obey {
  last commands.parse returned :discard(_)
}

claim before recovery.Recorder.discard(_, _) inside obey { last commands.parse returned :revert }

claim never uses io.Folder.remove except [
  recovery.Abandoned.discard,
  recovery.Recorder.discard,
  recovery.Held.discard_if_saved,
  recovery.Held.remove_draft,
]

// A file is tidied away only by the editor that wrote it, or by a survey that has locked it.
claim never uses recovery.Held.discard_if_saved except [
  recovery.Recorder.finish,
  recovery.Survey.examine,
]

claim never uses recovery.Held.remove_draft except [
  recovery.Recorder.rewrite,
  recovery.Survey.examine,
]

// The claims about what a recovery file is given are on these callers.
claim never uses recovery.Recorder.publish except [recovery.Recorder.rewrite]
claim never uses recovery.Recorder.append except [Editor.make]
claim never uses recovery.Recorder.rewrite except [Editor.run, Editor.close]
claim never uses Editor.run except [obey]
claim never uses obey except [converse]

// The claims about what an export writes are on these callers.
claim never uses export.write_in except [export.write]
claim never uses export.write except [Editor.run]

// Each function that's let off here has claims about the files that it changes.
claim never uses io.Folder.open_to_edit except [Document.locate, Document.follow_path]
claim never uses io.Folder.create_new except [recovery.new_draft]
claim never uses io.Folder.rename except [recovery.Recorder.publish]
claim never uses io.Folder.rename_new except [recovery.Recorder.publish]
claim never uses io.Folder.save except [export.write_in]
claim never uses file_details.with_parent except [export.write]
claim never uses io.File.add except [recovery.Recorder.publish, recovery.Recorder.append]
claim never uses system.Disk.truncate_and_reopen except [recovery.Recorder.append]

// Nothing else changes a file, or unlocks one that's still open.
claim never uses files except [
  files.read,
  io.Folder.open_to_edit,
  io.Folder.sync,
  io.Folder.remove,
  io.Folder.create_new,
  io.Folder.rename,
  io.Folder.rename_new,
  io.Folder.save,
  file_details.with_parent,
  io.File.add,
  io.File.sync,
  io.File.lock,
  system.Disk.truncate_and_reopen,
  file_changes.Snapshot.replace_if_unchanged,
]

// A line editor that recovers unsaved typing. Type help in it for a list of commands.
data Options { file: cli.File }

Options is cli.Cli { file as "FILE" }

// Carries out one line of input. Returns none if that failed, once it has said why.
fn obey(edit open: Editor, typed: [u8], out: Output) -> commands.Command? {
  claim before Editor.run(_, command) {
    last commands.parse(typed) returned parsed and parsed == command
  }

  claim Editor.run.calls.size <= 1

  // Nothing is acknowledged until the command has succeeded.
  claim never uses Stdout except [Output.show]
  claim never uses Net except [Output.show, Output.report]
  claim before Output.show(_, shown) { last Editor.run returned reply and shown == reply.bytes }
  claim if succeeds and result is some(done) { Editor.run(command: done) returned _ }

  (command, reply) = {
    parsed = commands.parse(typed)
    (parsed, open.run(parsed))
  } catch failure {
    stopping.check()  // A command that a signal has cut short isn't reported.

    message = match failure {
      commands.Mistake(:unknown_command) => "unknown command: type help for a list"
      commands.Mistake(:bad_operands(usage)) => "usage: {usage}"
      Refusal(refusal) => refusal.message
      NotKept(lost) => lost.message()
      recovery.Taken(_) => "that session has been taken up elsewhere: type sessions for a new list"
      io.Error(e) => e.unquoted()
    }

    out.report(message)
    return none
  }

  out.show(reply)
  command
}

// Linux drops the rest of a longer line at a terminal, and gives no sign of it.
const terminal_line_limit = 4095

// A person can correct a mistake, but a script's later commands would go on with the wrong text. So
// unless the input is a terminal, the first failure ends the run.
fn converse(edit open: Editor, out: Output) -> u8 {
  // Nothing is carried out but a line that has just been read, or `quit` at the end of the input.
  claim before obey(_, typed, _) {
    last io.Reader.read_line returned line
      and typed == (line else "quit".bytes)
      and after obey returned _ { io.Reader.read_line called }
  }

  // A line isn't carried out if a signal had come by the time it was read.
  claim before obey(_, _, _) {
    after io.Reader.read_line returned _ { stopping.check returned _ }
  }

  // A person never leaves without going through `quit`, which warns if the edits can't be kept.
  claim fails
    or Terminal.is_terminal returned false
    or (last obey(_, typed, _) returned done and (done is some(:quit) or typed == "quit".bytes))

  is_interactive = Terminal.is_terminal(:input)
  var input = io.stdin(), has_just_ended = false
  loop {
    if is_interactive { out.show("> ") }
    line = input.read_line()

    // After a signal, lines may still be buffered, or the input may end in the middle of one.
    stopping.check()

    if line is none {
      if is_interactive { out.show("\n") }

      // A terminal that has gone would end its input for ever.
      if not is_interactive or has_just_ended { return 0 }
      input = io.stdin()  // A Reader that has ended reads no more.
    }

    has_just_ended = line is none
    typed = line else copy "quit".bytes  // Ctrl-D
    if is_interactive and typed.size >= terminal_line_limit {
      out.report("not carried out, since the terminal may have cut a line this long")
      continue
    }

    if typed.trim().is_empty() { continue }

    match obey(edit open, typed, out) {
      some(:quit) => return 0
      none if not is_interactive => return 1
      else => {}
    }
  }
}

// Closes the editor, whether or not a signal has come or is still to come.
fn close(edit open: Editor) -> Parting {
  if not tasks.is_canceled() { return as_cleanup(() => open.close()) }

  // A second Ctrl-C would end jot on the spot.
  sockets.ignore_signals([:int], () => as_cleanup(() => open.close()))
}

const kept_message = "your unsaved edits are kept for next time"

fn edit_file(path: Path) -> u8 {
  // However the conversation ends, the editor gets to check that its edits are kept.
  claim after Editor.run returned _ { Editor.close called }

  // If they are, the user is told, unless a signal has come.
  claim after Editor.close returned parting {
    not parting.are_edits_kept
      or stopping.check failed
      or Output.show(text: "{kept_message}\n".bytes) returned _
      or Output.report(message: kept_message) called
  }

  var open = Editor.open(path), problem: io.Error? = none
  (had_terminal, out) = (Terminal.is_terminal(:input), Output.open())
  out.show(open.greet())
  exit_code = converse(edit open, out) catch e {
    // A terminal that closes can fail a read before its hangup comes. This call delivers that now.
    if had_terminal and not tasks.is_canceled() { _ = Terminal.set_input_mode(:normal) }
    problem = e
    2
  }

  parting = close(edit open)
  stopping.check()
  if parting.are_edits_kept {
    out.show("{kept_message}\n") catch e {
      out.report(kept_message)
      problem = problem else e
    }
  }

  if (parting.problem else problem) is some(e) { fail e }
  exit_code
}

// jot has to be gone within five seconds of a signal, and the runtime needs a moment to end it.
const grace = 4s

fn main() -> u8 {
  // So every claim that speaks of a document speaks of the same one.
  claim Document.locate.calls.size <= 1

  options = cli.read<Options>("jot") catch e { return cli.report(e) }
  (exit_code, received) = sockets.until_signal([:hup, :int, :term, :quit, :xcpu], grace, () => {
    edit_file(options.file.path()) catch failure {
      message = match failure {
        io.Error(io.Error { reason: :canceled, .. }) => return 2
        NotKept(lost) => lost.message()
        io.Error(e) => e.unquoted()
      }

      io.report(2, "jot: {system.unquoted_line(message)}")
    }
  })

  if received is some(signal) { Signals.exit_with_signal(signal) }
  exit_code
}
