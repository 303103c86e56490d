// A signal cancels jot's work, and leaves it seconds to make sure of its edits. Work notices that
// only when it waits.
import io
import tasks

// Work that's stopped fails as a canceled file call does.
pub fn error() -> io.Error { io.Error { path: "the command", reason: :canceled } }

// Fails if a signal has come.
pub fn check() {
  if tasks.sleep(0s) is not :woke { fail error() }
}
