// Writes to the user. The reader may have stalled, so a signal has to end each wait at once.
// `io.write_stdout` would go on for 2 s, and `io.print_error` for ever.
import exec { Exec }
import io
import net { Net }
import system { Stdout }
import unix { FileInfo, Terminal }
import ./display

// Where one of these is none, the standard stream is written directly.
pub type Output { replies: net.ConnId?, errors: net.ConnId? }

fn open_stream(stream: exec.Stream) -> net.ConnId? {
  if Exec.standard_stream(stream) is :ok(opened) { opened } else { none }
}

pub fn Output.open() -> Output {
  // To wait for a terminal, the runtime has to open it again. After su, that's denied by the
  // terminal's own name, but not as /dev/tty.
  is_redirected = Terminal.is_terminal(:input)
    and Terminal.is_terminal(:output)
    and FileInfo.check_access("/dev/stdout", :write) is :failed(:denied)
    and Terminal.redirect_output() is :done
  if not is_redirected { return Output { replies: none, errors: open_stream(:error) } }

  terminal = open_stream(:output)
  Output {
    replies: terminal,
    errors: if Terminal.is_terminal(:error) { terminal } else { open_stream(:error) },
  }
}

pub fn Output.show(self, text: [u8]) {
  claim before Stdout.write_unbuffered(written, _) { written == text }
  claim before Net.write(_, written) { written == text }

  reason: system.FsError = if @replies is some(terminal) {
    match Net.write(terminal, text) {
      :sent => return
      :canceled | :timed_out => :canceled
      :closed | :malformed => :closed
    }
  } else {
    match Stdout.write_unbuffered(text, more_ms: 0) {
      :done => return
      :torn(_) | :canceled | :timed_out => :canceled
      :failed(reason) => reason
      :malformed => :other
    }
  }

  fail io.Error { path: "standard output", reason }
}

// If this fails, there's nowhere left to say so.
pub fn Output.report(self, message: Str) {
  stream = @errors else return io.print_error("jot: {message}")
  _ = Net.write(stream, "jot: {display.visible(message)}\n")
}
