// Describes abandoned sessions to the user.
import cores
import time
import ./display
import ./journal { Replay }
import ./merge
import ./recovery { Survey }
import ./session { Session }
import ./stopping
import ./users

fn time_of(moment: Moment) -> Text {
  clock = time.time_of_day(moment)
  "{time.date(moment)} {clock.hour.zero_pad(2)}:{clock.minute.zero_pad(2)} UTC"
}

// `file` is what the document holds now. The sessions are numbered from 1.
pub fn describe_all(found: Survey, file: [u8]?) -> Text {
  claim if succeeds { describe.calls.size == found.abandoned.size }
  claim every describe(number, replay, other_owner, compared) returned _ {
    found.abandoned.get(number - 1) is some(offer)
      and offer.replay == replay
      and offer.other_owner == other_owner
      and compared == file
  }

  var text = ""
  for began in found.discarded {
    text.add("the session from {time_of(began)} is already saved, and has been discarded\n")
  }

  for problem in found.problems { text.add("left alone: {display.visible(problem)}\n") }
  if found.open_elsewhere > 0 {
    text.add("{found.open_elsewhere.with_noun("session is", "sessions are")} open elsewhere\n")
  }

  for index, offer in found.abandoned {
    text.add(describe(index + 1, offer.replay, offer.other_owner, file))
  }

  if not found.abandoned.is_empty() {
    text.add("type history, resume or discard, and a session's number\n")
  }

  text
}

fn describe(number: Int, replay: Replay, other_owner: Int?, file: [u8]?) -> Text {
  claim if succeeds { result.starts_with("session {number}, ") }

  work = replay.session
  verdict = work.verdict(file)
  edits = work.edits.size.with_noun("edit", "edits")
  owner = if other_owner is some(user) {
    ", by user {display.visible(users.name_of(user))}"
  } else {
    ""
  }

  var text = "session {number}, from {time_of(work.began)}, {edits}{owner}: {verdict.description}\n"
  if replay.ending is :damaged {
    text.add("  the rest of its recovery file is damaged, and may have held more edits\n")
  }

  if verdict is :in_conflict { text.add(outside_changes(work.base(), file)) }
  text.add(section("saving it would change the file:", file else [], work.text))
  if verdict is :in_conflict and file is some(now) { text.add(merge_outlook(work, now)) }
  text
}

fn merge_outlook(work: Session, file: [u8]) -> Text {
  clashes = cores.compute(() => {
    merge.parts(work.base() else [], work.text, file).count(merge.Part.is_clash)
  }) else fail stopping.error()

  "  merge would find {display.clash_count(clashes)}\n"
}

fn outside_changes(start: [u8]?, file: [u8]?) -> Text {
  match (start, file) {
    (some(before), some(now)) => section("since it began, the file has changed:", before, now)
    (none, some(_)) => "  since it began, the file has been created\n"
    (_, none) => "  since it began, the file has been removed\n"
  }
}

fn section(heading: Str, before: [u8], after: [u8]) -> Text {
  if before == after { "" } else { "  {heading}\n{display.differences(before, after)}" }
}
