// Names the files that lie beside a document. For notes.txt they are:
//
//     .notes.txt.jot-ID        a session's recovery file
//     .notes.txt.jot-ID.draft  one that's still being written, and isn't yet a session
import crc

// This leaves room for what's added, within Linux's 255 bytes for a name.
const longest_stem = 200
const id_digits = 16
const hex_digits = ascii_set("0123456789abcdef")

pub table Kind | suffix: Str {
  recovery     | ""
  draft        | ".draft"
}

fn prefix(document: Str) -> Text {
  if document.size <= longest_stem { return ".{document}.jot-" }
  ".{document.first_bytes(longest_stem)}~{crc.crc64(0, document).hex(16)}.jot-"
}

pub fn fresh(document: Str, kind: Kind) -> Text {
  // A later run will know the file for what it is.
  claim kind_of(document, result) == kind

  loop {
    id = Random.below(1 << 62)
    name = "{prefix(document)}{id.hex(id_digits)}{kind.suffix}"
    if name != document { return name }
  }
}

// Returns none if `name` isn't one of this document's files.
pub fn kind_of(document: Str, name: Str) -> Kind? {
  claim if name == document { result is none }
  claim if result is some(kind) {
    name.starts_with(".") and (kind is :draft) == name.ends_with(".draft")
  }

  // A long name is cut, so it can be made to look like one of its own files.
  if name == document { return none }
  rest = try name.strip_prefix(prefix(document))
  if rest.bytes.skip(0, hex_digits) != id_digits { return none }
  Kind.all.first_where(kind => rest.bytes[id_digits..] == kind.suffix.bytes)
}

// Whether `name` has the form of a recovery file's or a draft's, for any document.
pub fn is_reserved(name: Str) -> Bool {
  lower = name.lower_ascii()  // The disk may ignore case.
  (stem, some(id)) = lower.trim_suffix(Kind.draft.suffix).cut_last('-') else return false
  stem.strip_suffix(".jot") is some(dotted)
    and dotted.starts_with(".")
    and id.size == id_digits
    and id.bytes.skip(0, hex_digits) == id_digits
}
