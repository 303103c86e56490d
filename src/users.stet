// Names the machine's users.
import io

// Returns the user's number if /etc/passwd has no name for it, or can't be read.
pub fn name_of(user: Int) -> List<u8> {
  passwd = io.read("/etc/passwd") catch _ { [] }
  copy (name_in(passwd, user) else "{user}".bytes)
}

fn name_in(passwd: [u8], user: Int) -> [u8]? {
  for line in passwd.split('\n') {
    [name, _, number, ..] = line.split(':').list() else continue
    if not name.is_empty() and not name.starts_with("#") and number.to_int() == user { return name }
  }

  none
}
