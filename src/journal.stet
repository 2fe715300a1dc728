// The saved looks, which are all that the diary is made from. Each line of the journal is one
// entry, as a checksum and then JSON, and entries are only ever added.
import crc
import io
import ./boots { Logger }
import ./card
import ./clocks { Corrections, MachineClock }
import ./coverage { Coverage }
import ./entries { Entry, SavedEntry }
import ./evidence { Time }
import ./history { History }
import ./looks { Look }
import ./older_builds { LostFolderGuess }
import ./presence { Start }
import ./stamps { Stamps }

// A line before the end is damaged or missing, or the file isn't a journal at all.
pub data Damaged { line: Int }

Damaged is Shown {
  fn text(self) -> LogLine { "the journal is damaged at line {@line}" }
}

const checksum_size = 8

fn checksum(body: [u8]) -> Text { Int(crc.crc32(0, body)).hex(checksum_size) }

fn line_of(saved: SavedEntry) -> Text {
  body = saved.encode()
  "{checksum(body)} {body}\n"
}

fn intact_body(line: [u8]) -> [u8]? {
  (sum, rest) = line.cut(' ')
  body = try rest
  if sum == checksum(body).bytes { body } else { none }
}

// Whether these bytes could be an entry that stops short. A crash may have left zeros for the rest.
fn is_unfinished_entry(bytes: [u8]) -> Bool {
  (head, _) = bytes.first_items(checksum_size + 2).cut(0)
  sum = head.first_items(checksum_size)
  sum.all(byte => byte.to_digit(16) is not none)
    and " \{".bytes.starts_with(head[sum.size..])
    and bytes.first_items(checksum_size + 2)[head.size..].all(byte => byte == 0)
    and not bytes.has('\n')
}

// Whether another entry begins after the one that these bytes start with. Quotes inside a string
// are escaped, so no saved line can look like that.
fn has_second_entry(bytes: [u8]) -> Bool {
  rest = bytes.slice(checksum_size + 1, bytes.size) else return false
  starts_a_line = bytes.split('\n').list()[1..].any(line => {
    line.size > checksum_size and line[checksum_size..].starts_with(" \{")
  })

  // The newline before it may be what's damaged.
  starts_a_line or entries.opening_fields.any(field => rest.contains(" \{\"{field}\":"))
}

// Visits each entry in the first `size` bytes, with its line number, and returns where the last one
// ends. What's after that has to be something that a crash could have left.
fn each_entry<E>(file: io.File, size: Size, visit: fn(Entry, Int) fails E) -> Size {
  var reader = file.reader(), end: Size = 0, count = 0
  while reader.read_until('\n') is some(line) and end + line.size < size {
    body = intact_body(line) else break
    count += 1
    visit(entries.decode(body) else fail Damaged { line: count }, count)
    end += line.size + 1
  }

  // A watcher that has just started may have cut it off.
  rest = file.read_exact(end, size - end) else return end

  // A crash can only tear one entry, since each is synced before the next is added.
  is_journal = count > 0 or is_unfinished_entry(rest)
  if not is_journal or has_second_entry(rest) { fail Damaged { line: count + 1 } }
  end
}

// What the entries add up to.
type State {
  history: History,
  corrections: Corrections,
  coverage: Coverage,
  stamps: Stamps,
  entries: Int = 0,
  last_look_entry: Int = 0,  // the number of the last that isn't a note
  older_builds: LostFolderGuess = LostFolderGuess(),
}

// Takes in what an entry says of the entries before it, and returns whether that changes any of
// them.
fn State.learn_from(edit self, entry: Entry, line: Int) -> Bool {
  is_corrected = @corrections.would_add(entry.clock, entry.look.began) is not none
  @corrections.add(line, entry.clock, entry.look.began)
  if entry.settings() is some(logger) { @coverage.set_pattern(line, logger.files) }
  was_left_out = not entry.is_note() and @coverage.add(entry.look)
  had_bad_stamp = @stamps.add(line, entry.look.changes, @history.logger)
  is_corrected or was_left_out or had_bad_stamp
}

fn State.apply(edit self, entry: Entry) {
  @entries += 1
  if @coverage.left_out_from(@entries, @history.logger.files) is some(files) {
    @history.leave_out(files)
  }

  if not entry.is_note() { @last_look_entry = @entries }
  if entry.quiet_look() is some(quiet) { @add_look(@understood(quiet)) }

  look = @understood(entry.look)
  if @older_builds.was_lost_until(entry.kind, look.began) { @history.interrupt_silence() }
  if entry.is_note() { @history.take_back_at(look.ended) }
  match entry.kind {
    :first_look(_, _) => {
      @history.set_away()  // What the watcher before it noted no longer holds.
      @add_look(look)
    }
    :later_look(_) => @add_look(look)
    :failed_look(_) => @history.add_failed_look(look)
    :started => {
      machine = entry.clock.started + @shift()
      @history.add_start(Start { machine, watcher: look.began })
    }
    :following => @history.set_following(look)
    :away => @history.set_away()
  }
}

fn State.add_look(edit self, look: Look) {
  bad_stamps = @stamps.bad_ones_at(@entries, @history.logger)
  @history.add(look, bad_stamps) catch card.DoesNotFit {} { fail Damaged { line: @entries } }
}

// What to add to the latest entry's times, by the date that's now believed.
fn State.shift(self) -> Int { @corrections.shift_at(@entries) }

// A look of that entry's, by the pattern and the date that are now believed.
fn State.understood(self, saved: Look) -> Look {
  var look = saved.limited_to(@history.logger.files)
  shift = @shift()
  look.began += shift
  look.ended += shift
  look
}

// Also returns where the last entry ends. It reads the file twice, since later entries say how to
// understand the earlier ones.
fn replay(file: io.File, new_logger: fn(Logger) -> Logger) -> (State, Size) {
  var logger = Logger {}
  var state = State {
    history: History(logger),
    corrections: Corrections.new(),
    coverage: Coverage.new(),
    stamps: Stamps.new(),
  }

  end = each_entry(file, file.size(), (entry, line) => {
    if entry.settings() is some(settings) { logger = settings }
    _ = state.learn_from(entry, line)
  })

  state.history = History(new_logger(logger))
  _ = each_entry(file, end, (entry, _) => state.apply(entry))
  (state, end)
}

// Reads the history from a diary's folder, even while a watcher is adding to it.
pub fn read(folder: Path) -> History {
  (state, _) = replay(io.open("{folder}/journal"), logger => logger)
  state.history
}

// The journal, open for adding to. Only one watcher can have it open.
pub type Journal { log: io.Appender, state: State, saved_logger: Logger }

// `new_logger` is given the saved description of the logger, and returns the one to use.
pub fn Journal.open(folder: Path, new_logger: fn(Logger) -> Logger) -> Journal {
  io.make_folders(folder)
  var log = io.open_appender("{folder}/journal", wait: 0s)
  var saved_logger = Logger {}
  (state, end) = replay(log.file, saved => {
    saved_logger = saved
    new_logger(saved)
  })

  if end < log.size {
    Log.line("dropping an unfinished entry from the end of the journal")
    log.cut_to(end)
  }

  Journal { log, state, saved_logger }
}

pub fn Journal.history(self) -> read History { @state.history }

// Whether the history uses a description of the logger that no entry has yet.
pub fn Journal.has_new_logger(self) -> Bool { @state.history.logger != @saved_logger }

// How far the machine's date has been moved since the last entry, if it has.
pub fn Journal.correction(self, clock: MachineClock, now: Time) -> Int? {
  @state.corrections.would_add(clock, now)
}

// Whether a new date or option changes how the saved looks are understood, and not just the notes.
pub fn Journal.would_revise_looks(self, clock: MachineClock, now: Time) -> Bool {
  has_look_in_run = @state.last_look_entry >= @state.corrections.first_of_run
  logger = Logger { ..@state.history.logger, same_power: @saved_logger.same_power }
  (has_look_in_run and @correction(clock, now) is not none) or logger != @saved_logger
}

// The clock of the last entry, if the watcher was following then.
pub fn Journal.followed_by(self) -> MachineClock? {
  if @state.history.presence.is_following { @state.corrections.last } else { none }
}

// Saves an entry, and only then adds it to the history, just as it will be read back.
pub fn Journal.add(edit self, take unsaved: Entry) {
  claim before io.Appender.sync(_) { io.Appender.add returned _ }
  claim before History.add(_, _, _) { io.Appender.sync returned _ }

  saved = unsaved.into_saved()
  @log.add(line_of(saved))
  @log.sync()
  entry = saved.into_entry()
  if entry.settings() is some(settings) { @saved_logger = settings }
  if @state.learn_from(entry, @state.entries + 1) {
    logger = @state.history.logger
    @state = replay(@log.file, _ => logger).0
  } else {
    @state.apply(entry)
  }
}
