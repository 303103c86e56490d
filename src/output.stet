// Writes to the user. The reader may have stalled, so a signal has to end each wait at once.
// `io.write_stdout` would go on for 2 s, and `io.print_error` for ever.
import exec { Exec }
import io
import net { Net }
import system { Stdout }
import ./display

pub fn show(text: [u8]) {
  claim before Stdout.write_unbuffered(written, _) { written == text }

  reason: system.FsError = match Stdout.write_unbuffered(text, more_ms: 0) {
    :done => return
    :failed(reason) => reason
    :torn(_) | :canceled | :timed_out => :canceled
    :malformed => :other
  }

  fail io.Error { path: "standard output", reason }
}

// Standard error. `stream` is none if that can't be opened in a way that allows for waiting.
pub type Errors { stream: net.ConnId? }

pub fn Errors.open() -> Errors {
  Errors { stream: if Exec.standard_stream(:error) is :ok(stream) { stream } else { none } }
}

// If this fails, there's nowhere left to say so.
pub fn Errors.report(self, message: Str) {
  stream = @stream else return io.print_error("jot: {message}")
  _ = Net.write(stream, "jot: {display.visible(message)}\n")
}
