// What the tests of several modules share. A time here is a Duration since 1970, so that each call
// shows its unit, as in `1000s` or `tuesday + 30m`.
import zone { Zone }
import ./dating { DatedBoot }
import ./diary
import ./export
import ./history { History }
import ./looks { Look }
import ./readings { Source }

// Midnight in Lagos at the start of 1 March 2027, and of the day after.
pub const monday = Duration.from_ms(1_803_855_600_000)
pub const tuesday = monday + 24h

pub const lagos_rule = "WAT-1"
pub const london_rule = "GMT0BST,M3.5.0/1,M10.5.0"

pub fn zone_of(rule: Str) -> Zone { zone.parse_posix(rule) else panic("it's a valid rule") }

pub fn lagos() -> Zone { zone_of(lagos_rule) }

// A line a minute, from one minute of a boot to another.
pub fn lines(source: Source, first: Int, last: Int) -> Text {
  List.filled_by(last - first + 1, at => "{(first + at) * 60},{source}\n").join("")
}

// A look that takes no time, and finds nothing.
pub fn quiet_look(time: Duration) -> Look { Look { began: time.ms(), ended: time.ms() } }

// Looks at a folder with these files, and can't read those in `unread`. Unless `modified` says
// otherwise, the files have just been written.
pub fn look_at(
  edit history: History,
  time: Duration,
  files: [(Str, [u8])] = [],
  unread: [Text] = [],
  modified: Duration? = none,
) {
  written = (modified else time).ms()
  changes = files.filter_map(((name, contents)) => history.card.change_to(name, contents, written))
  history.add(Look { ..quiet_look(time), changes, sight: :all_but(unread) })
}

// Looks at a logger with one file, whose time never changes.
pub fn look_at_log(edit history: History, time: Duration, contents: Str) {
  look_at(edit history, time, [("1", contents)], modified: 0s)
}

// The same, for a watcher that also looked a second earlier, when the file held `before`.
pub fn watch_log_at(edit history: History, time: Duration, before: Str, contents: Str) {
  look_at_log(edit history, time - 1s, before)
  look_at_log(edit history, time, contents)
}

pub fn dated_boots(history: History) -> List<DatedBoot> {
  dating.date_boots(history.boots(), history.logger.slack)
}

// The seconds at which each blackout begins and ends.
pub fn blackout_seconds(history: History) -> List<(Int, Int)> {
  history.blackouts().map(blackout => (blackout.from / 1000, blackout.to / 1000))
}

// As they're printed in Lagos.
pub fn csv_and_diary(history: History) -> (Text, Text) {
  var csv = List<u8>()
  export.write_readings(history, lagos(), piece => csv.extend(piece))
  (csv.utf8_lossy(), diary.text(history, lagos()))
}
