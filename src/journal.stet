// The journal file. Each line is one event, as a checksum, a space and JSON. A line is synced
// before the next is written, so only the last can be torn, and nothing was done on the strength
// of that one.
import crc
import io
import json
import system
import ./history { Event, History, Start }

// Other runs with the same journal wait until this is dropped.
pub type Journal {
  pub readonly start: Start,
  pub readonly history: History,
  pub readonly torn_line: Int?,  // the number of the line that was dropped as it was opened
  log: io.Appender,
}

pub type Unusable = not_a_journal | damaged(line_number: Int)

// Makes a new journal, and fails if the name is taken.
pub fn create(path: Path, take start: Start) {
  system.private_file_modes()  // It lists the names in private folders.
  io.save_new(path, encode(:started(start)))
}

pub fn open(path: Path) -> Journal {
  // What an earlier run left is on the disk before this one can add to it.
  claim if succeeds { io.Appender.sync returned _ }
  claim io.Appender.add never called
  claim before io.Appender.cut_to(_, _) { io.Appender.sync never called }

  if not io.exists(path) { fail io.error(path, :missing) }  // An appender would create it.
  var log = io.open_appender(path)
  contents = decode(log.file.read_all())
  log.cut_to(contents.intact_size)
  log.sync()
  Journal { start: contents.start, history: contents.history, torn_line: contents.torn_line, log }
}

// Returns once the event would survive a power cut.
pub fn Journal.add(edit self, event: Event) {
  claim before io.Appender.add(_, line) { line == encode(event).bytes }
  claim io.Appender.add.calls.size <= 1
  claim before io.Appender.sync(_) { io.Appender.add returned _ }
  claim if succeeds { io.Appender.sync returned _ }

  @log.add(encode(event))
  @log.sync()
  @history.note(event)
}

fn encode(event: Event) -> Text {
  body = json.encode(event)
  "{checksum(body)} {body}\n"
}

fn checksum(body: [u8]) -> Text { crc.crc32(0, body).hex(8) }

// Returns a line's JSON, if it's as it was written.
fn checked_body(line: [u8]) -> [u8]? {
  (sum, rest) = line.cut(' ')
  body = try rest
  if sum == checksum(body).bytes { body } else { none }
}

// Whether a second event begins in these bytes, even if it's damaged or its line break is lost. No
// name can look like one, since its quotes are escaped.
fn has_second_event(bytes: [u8]) -> Bool {
  shortest_line = encode(:settled([]))
  rest = bytes.slice(shortest_line.size, bytes.size) else return false
  rest.contains(` {"changing":`) or rest.contains(` {"settled":`)
}

data Contents { start: Start, history: History, intact_size: Size, torn_line: Int? }

fn decode(bytes: [u8]) -> Contents {
  var start: Start? = none, history = History(), intact_size = 0
  var first_bad_line: Int? = none
  lines = bytes.split('\n').list()
  for index, line in lines[..lines.size - 1] {  // What follows the last line break is torn.
    body = checked_body(line) else {
      first_bad_line = first_bad_line else (index + 1)
      continue
    }

    // With a good line after it, a bad one isn't a torn write, and may have held old modes.
    if first_bad_line is some(line_number) { fail Unusable.damaged(line_number) }
    event = json.decode_saved<Event>(body) catch _ { fail Unusable.damaged(index + 1) }
    if index == 0 and event is :started(first) { start = first }
    history.note(event)
    intact_size += line.size + 1
  }

  first = start else fail Unusable.not_a_journal
  torn = bytes[intact_size..]
  line_number = first_bad_line else lines.size
  if has_second_event(torn) { fail Unusable.damaged(line_number) }
  torn_line = if torn.is_empty() { none } else { line_number }
  Contents { start: first, history, intact_size, torn_line }
}
