// Carries out commands. Each one returns what to tell the user, or fails.
import cores
import io
import ./commands { Command }
import ./display
import ./document { Document }
import ./export
import ./lines { Range }
import ./merge { Choice }
import ./offers
import ./recovery { Abandoned, Recorder }
import ./session { Edit, Session }
import ./stopping

// A command that can't be carried out as things stand.
pub data Refusal { message: Text }

// The recovery file has gone and can't be written again, so this editor has the only copy.
pub data NotKept { cause: io.Error }

pub fn NotKept.message(self) -> Text { "your unsaved edits can't be kept: {@cause.unquoted()}" }

pub type Editor {
  document: Document,
  session: Session,
  recorder: Recorder = Recorder.new(),
  offered: Map<Int, Abandoned> = Map(),  // by the numbers that the user was last shown
}
  claim @recorder.belongs_to(@document) and @recorder.keeps_up_with(@session)
  claim every _, offer in @offered { offer.belongs_to(@document) }

pub fn Editor.open(path: Path) -> Editor {
  claim if succeeds {
    last Document.read returned file
      and result.session.start == file
      and result.session.edits.is_empty()
  }

  located = Document.locate(path)
  Editor { session: Session.new(Clock.now(), located.read()), document: located }
}

pub fn Editor.greet(edit self) -> Text {
  size = if @session.start is some(text) { display.line_count(text) } else { "new file" }
  "{display.visible(@document.name)}: {size}\n{@list_sessions() else ""}"
}

fn Editor.list_sessions(edit self) -> Text? {
  claim @session == old @session

  // Each number stands for the session that was described with it.
  claim if succeeds {
    @offered.size == offers.describe.calls.size
      and every offers.describe(number, replay, _, _) returned _ {
        @offered.get(number) is some(offer) and offer.replay == replay
      }
  } else {
    identical(@offered, old @offered)
  }

  found = recovery.survey(@document, @recorder)
  text = offers.describe_all(found, @document.read())
  @offered.clear()
  spec described = found.abandoned
  for index, offer in take found.abandoned {
    invariant @offered.size == index and every number: Int {
      @offered.get(number) == if 1 <= number <= index { some(described[number - 1]) } else { none }
    }

    @offered[index + 1] = offer
  }

  if text.is_empty() { none } else { text }
}

// Whether this is an edit command, and the text has the lines that it names.
spec fn is_possible_edit(command: Command, text: [u8]) -> Bool {
  match command {
    :append(_) => true
    :insert(before, _) => before <= lines.number_of_lines(text) + 1
    :change(range, _) | :delete(range) => range.last <= lines.number_of_lines(text)
    else => false
  }
}

// Whether `change` is what the command asks to be done to the text.
spec fn asks_for(command: Command, text: [u8], change: Edit) -> Bool {
  match command {
    :append(line) =>
      change.at == text.size and lines.inserts(text, lines.number_of_lines(text), line, change)
    :insert(before, line) => lines.inserts(text, before - 1, line, change)
    :change(range, line) => lines.replaces(text, range, line, change)
    :delete(range) => lines.deletes(text, range, change)
    else => false
  }
}

pub fn Editor.run(edit self, command: Command) -> Text {
  // An edit command makes the one edit that it asks for, and only once that has been recorded.
  claim if succeeds and command is :append(_) | :insert(_, _) | :change(_, _) | :delete(_) {
    @session.edits.last() is some(change)
      and asks_for(command, old @session.text, change)
      and change.merged is none
      and @session.follows(old @session, change)
      and Recorder.record(change: change) returned _
      and @recorder.has_recorded(@session)
  }

  // It's refused only if a line is missing or it can't be recorded.
  claim if command is :append(_) | :insert(_, _) | :change(_, _) | :delete(_) {
    succeeds == (is_possible_edit(command, old @session.text) and Recorder.record never failed)
  }

  // Nothing else touches the session, but for a merge, a save, a revert or a resume that succeeds.
  claim if fails
      or command is :print(_)
        | :diff
        | :clashes
        | :export(_)
        | :sessions
        | :history(_)
        | :discard(_)
        | :help
        | :quit {
    @session == old @session
  }

  // A number keeps its meaning until the sessions are listed again.
  claim (succeeds and command is :sessions)
    or every number, offer in @offered { (old @offered).get(number) == offer }

  claim before Abandoned.discard(offer, _) {
    command is :discard(number) and (old @offered).get(number) == offer
  }

  claim if succeeds and command is :discard(_) { Abandoned.discard returned _ }

  // Resuming never replaces unsaved edits, and brings back the session's starting text and edits.
  claim before Abandoned.resume(offer, _) {
    command is :resume(number) and (old @offered).get(number) == offer
  }

  claim if succeeds and command is :resume(number) {
    (old @session).edits.is_empty()
      and (old @offered).get(number) is some(offer)
      and @session == offer.replay.session
      and Abandoned.resume returned _
  }

  // A recovery file that's held is replaced only with this editor's own session.
  claim before Recorder.rewrite(_, _, work) {
    work == old @session
      or command is :resume(_)
      or (command is :merge(_) and (old @session).edits.is_empty() and work.edits.is_empty())
  }

  claim before Editor.merge(_, choice) { command is :merge(typed) and typed == choice }
  claim if succeeds and command is :merge(_) { Editor.merge returned _ }

  // An export is of the whole text, and is acknowledged only once that has been written.
  claim before export.write(_, name, text) {
    command is :export(typed) and name == typed and text == old @session.text
  }

  claim if succeeds and command is :export(_) { export.write returned _ }

  claim if succeeds and command is :quit { Recorder.repair(work: @session) returned _ }
  claim before Editor.save(_, may_overwrite) { may_overwrite == (command is :overwrite) }

  @document.follow_path()
  match command {
    :print(none) => display.listing(@session.text, 1)
    :print(some(range)) => @print(range)
    :append(line) => @insert(lines.count(@session.text) + 1, line)
    :insert(before, line) => @insert(before, line)
    :change(range, line) => @change(range, line)
    :delete(range) => @delete(range)
    :diff => @diff()
    :merge(choice) => @merge(choice)
    :clashes => @clashes()
    :save => @save(may_overwrite: false)
    :overwrite => @save(may_overwrite: true)
    :export(name) => @export(name)
    :revert => @revert()
    :sessions => @list_sessions() else "no abandoned sessions\n"
    :history(none) => display.history(@session)
    :history(some(number)) => display.history(@offer(number).replay.session)
    :resume(number) => @resume(number)
    :discard(number) => @discard(number)
    :help => commands.help()
    :quit => {
      @keep_edits()
      ""
    }
  }
}

fn Editor.check_line_exists(self, number: Int) {
  claim fails == (number > lines.number_of_lines(@session.text))

  if number > lines.count(@session.text) {
    fail Refusal { message: "no such line: the text has {display.line_count(@session.text)}" }
  }
}

fn Editor.print(self, range: Range) -> Text {
  @check_line_exists(range.last)
  display.listing(lines.slice(@session.text, range), range.first)
}

fn Editor.insert(edit self, before: lines.LineNumber, line: [u8]) -> Text {
  claim succeeds
    == (before - 1 <= lines.number_of_lines(old @session.text) and Recorder.record never failed)

  @check_line_exists(before - 1)
  @make(lines.insertion(@session.text, before - 1, line))
  "inserted line {before}\n"
}

fn Editor.change(edit self, range: Range, line: [u8]) -> Text {
  claim succeeds
    == (range.last <= lines.number_of_lines(old @session.text) and Recorder.record never failed)

  @check_line_exists(range.last)
  @make(lines.replacement(@session.text, range, line))
  "changed {display.line_range(range)}\n"
}

fn Editor.delete(edit self, range: Range) -> Text {
  claim succeeds
    == (range.last <= lines.number_of_lines(old @session.text) and Recorder.record never failed)

  @check_line_exists(range.last)
  @make(lines.deletion(@session.text, range))
  "deleted {display.line_range(range)}\n"
}

fn Editor.make(edit self, change: Edit) {
  claim if succeeds {
    @session.follows(old @session, change)
      and Recorder.record(change: change) returned _
      and @recorder.has_recorded(@session)
  } else {
    @session == old @session
  }

  claim if succeeds and change.merged is some(file) { @session.base() == file }

  @recorder.record(@document, @session, change) catch e {
    fail Refusal { message: "not edited, since it couldn't be recorded: {e.unquoted()}" }
  }

  @session.apply(change)
}

fn Editor.diff(self) -> Text {
  differences = display.differences(@document.read() else [], @session.text)
  if differences.is_empty() { "no lines differ\n" } else { differences }
}

// Returns none if the file is still what the session started from.
fn Editor.file_to_merge(self) -> List<u8>? {
  file = @document.read()
  if file == @session.base() { return none }
  if file is none { fail Refusal { message: "the file has been removed" } }
  file
}

// Whether `text` is the merge of the session with the file, and no clash was settled unasked.
spec fn is_merge_of(text: [u8], work: Session, file: [u8], choice: Choice?) -> Bool {
  parts = merge.parts(work.base() else [], work.text, file)
  merge.is_merge(text, parts, choice, lines.ending_of(work.text))
    and (choice is not none or not parts.any(part => merge.is_contested(part)))
}

fn merged_text(work: Session, file: [u8], choice: Choice?) -> List<u8> {
  claim if succeeds { is_merge_of(result, work, file, choice) }

  text = cores.compute(() => merge.text(work.base() else [], work.text, file, choice)) catch e {
    advice = "see clashes, then merge mine, theirs or both"
    fail Refusal { message: "not merged: {display.clash_count(e.clashes)} ({advice})" }
  }

  text else fail stopping.error()
}

fn Editor.merge(edit self, choice: Choice?) -> Text {
  claim if fails { @session == old @session }
  claim @session.began == (old @session).began

  // The session then counts as having started from the file as it was read.
  claim if succeeds { last Document.read returned file and @session.base() == file }

  claim if succeeds {
    if @session.base() == (old @session).base() {
      @session == old @session and Recorder.record never called
    } else if (old @session).edits.is_empty() {
      @session.edits.is_empty()
    } else {
      // It's one edit, after all of the earlier ones, and is made only once it has been recorded.
      @session.edits.last() is some(change)
        and @session.follows(old @session, change)
        and Recorder.record(change: change) returned _
        and @recorder.has_recorded(@session)
        and change.merged is some(file)
        and is_merge_of(@session.text, old @session, file, choice)
    }
  }

  file = @file_to_merge() else return "nothing to merge\n"
  if @session.edits.is_empty() {
    @session = Session.new(@session.began, file)
    @recorder.restart(@document, @session)
  } else {
    text = merged_text(@session, file, choice)
    @make(Edit { at: 0, deleted: @session.text.size, inserted: text, merged: file })
  }

  "merged: {display.line_count(@session.text)}\n"
}

fn Editor.clashes(self) -> Text {
  shown = if @file_to_merge() is some(file) { display.clashes(@session, file) } else { "" }
  if shown.is_empty() { "no clashes\n" } else { shown }
}

fn Editor.save(edit self, may_overwrite: Bool) -> Text {
  // What's saved is the session's text, and a plain save replaces nothing that the session lacks.
  claim before Document.replace(_, replaced, text) {
    text == old @session.text
      and (may_overwrite or replaced == (old @session).base() or replaced == old @session.text)
  }

  claim if succeeds {
    Document.replace returned _
      and @session.start == old @session.text
      and @session.edits.is_empty()
  }

  claim if fails { @session == old @session }

  file = @document.read()
  if not may_overwrite and @session.verdict(file) is :in_conflict {
    fail Refusal {
      message: "not saved: the file has changed since this session began (see diff, merge and overwrite)",
    }
  }

  @document.replace(file, @session.text)
  @session = Session.new(Clock.now(), @session.text)
  _ = @recorder.finish(@document) catch e {
    io.print_error("jot: the recovery file couldn't be removed: {e.unquoted()}")
    true
  }

  "saved {display.line_count(@session.text)}\n"
}

fn Editor.export(self, name: [u8]) -> Text {
  shown = display.visible(name)
  export.write(@document, name, @session.text) catch failure {
    reason: Text = match failure {
      export.Protected(protected) => protected.reason
      io.Error(e) => "{e.reason}"
    }

    fail Refusal { message: "not exported: {shown}: {reason}" }
  }

  "exported {display.line_count(@session.text)} to {shown}\n"
}

fn Editor.revert(edit self) -> Text {
  claim if fails { @session == old @session }
  claim if succeeds {
    last Document.read returned file and @session.start == file and @session.edits.is_empty()
  }

  file = @document.read()
  @recorder.discard(@document)
  @session = Session.new(Clock.now(), file)
  "reverted to the file's {display.line_count(@session.text)}\n"
}

fn Editor.offer(self, number: Int) -> read Abandoned {
  @offered.get(number) else fail Refusal { message: "no such session: type sessions for a list" }
}

fn Editor.resume(edit self, number: Int) -> Text {
  claim every other, offer in @offered { (old @offered).get(other) == offer }
  claim if fails { @session == old @session }

  offer = @offer(number)
  if not @session.edits.is_empty() {
    fail Refusal { message: "not resumed: save or revert your own edits first" }
  }

  verdict = offer.replay.session.verdict(@document.read())
  (@recorder, @session) = (offer.resume(@document), offer.replay.session)
  _ = @offered.swap_remove(number)

  warning = if verdict is :in_conflict { ", in conflict with the file" } else { "" }
  "resumed session {number}: {display.line_count(@session.text)}{warning}\n"
}

fn Editor.discard(edit self, number: Int) -> Text {
  claim every other, offer in @offered { (old @offered).get(other) == offer }

  @offer(number).discard(@document)
  _ = @offered.swap_remove(number)
  "discarded session {number}\n"
}

fn Editor.keep_edits(edit self) {
  @recorder.repair(@document, @session) catch cause { fail NotKept { cause } }
}

// `problem` is what went wrong once any edits had been made sure of.
pub data Parting { are_edits_kept: Bool, problem: io.Error? = none }

// Ends the session. Quitting never loses typing: what wasn't saved is offered the next time.
pub fn Editor.close(edit self) -> Parting {
  claim before Recorder.rewrite(_, _, work) { work == old @session }
  claim Recorder.repair(work: old @session) called
  claim before Recorder.finish(_, _) { Recorder.repair(work: old @session) returned _ }

  @document.follow_path()
  @keep_edits()
  are_edits_kept = @recorder.finish(@document) catch problem {
    is_saved = (@session.verdict(@document.read()) is :already_saved) catch _ { false }
    return Parting { are_edits_kept: not @session.edits.is_empty() and not is_saved, problem }
  }

  Parting { are_edits_kept }
}
