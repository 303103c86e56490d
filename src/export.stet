// Writes a copy of the text to a file that the user names.
import file_details
import io
import system
import ./document { Document }
import ./names

// What an export may not replace.
pub table Protected | reason: Str {
  the_document      | "it's the document, which only save and overwrite write"
  recovery_file     | "that name is for a recovery file"
}

// Saves atomically and durably. The folder is opened once, so the name that's checked is the one
// that's replaced, whatever happens to the links on the way there.
pub fn write(document: Document, typed: [u8], text: [u8]) {
  claim before io.Folder.save(_, _, written, mode, durable) {
    written == text and mode is none and durable
  }

  claim if succeeds { io.Folder.save returned _ }
  claim io.Folder.save.calls.size <= 1

  path = file_details.resolve_link(system.any_path(system.decode_file_name(typed)))
  file_details.with_parent(path, (folder, name) => write_in(document, folder, name, text))
}

fn write_in(document: Document, folder: io.Folder, name: Str, text: [u8]) {
  claim before io.Folder.save(into, saved, _, _, _) {
    last Document.is_at(_, checked_folder, checked) returned false
      and checked_folder.name == into.name
      and checked == saved
      and not names.is_reserved(saved)
  }

  if name.is_empty() { fail folder.error(name, :is_folder) }
  if document.is_at(folder, name) { fail Protected.the_document }
  if names.is_reserved(name) { fail Protected.recovery_file }
  folder.save(name, text)
}
