// Which files the saved looks left out. A look has no record of the files that didn't match its
// pattern, so those are known from the looks under other patterns, even later ones.
import ./looks { Look }
import ./names { Pattern }

pub type Coverage {
  stints: List<Stint> = [Stint { files: none, first_look: 0 }],
  // Each file that any look has found, and the first stint in which it may have been there.
  there_since: Map<Text, Size> = Map(),
}

// Looks in a row that had one pattern.
data Stint { files: Pattern?, first_look: Int, saw_folder: Bool = false }

pub fn Coverage.new() -> Coverage { Coverage {} }

// Takes the looks from this number on to have this pattern. The numbers have to rise.
pub fn Coverage.set_pattern(edit self, number: Int, files: Pattern?) {
  if @stints.last()?.files != files { @stints.push(Stint { files, first_look: number }) }
}

// Returns whether it finds a file that earlier looks turn out to have left out.
pub fn Coverage.add(edit self, look: Look) -> Bool {
  var was_left_out = false
  for name in look.changes.map(change => change.name) + look.unread() {
    if @there_since.has(name) { continue }
    last_missing = @stints.find_last_where(stint => stint.saw_folder and stint.covers(name))
    since = last_missing.map(at => at + 1) else 0
    @there_since[name] = since
    if @stints[since..].any(stint => not stint.covers(name)) { was_left_out = true }
  }

  if not look.saw_no_file() { @stints[@stints.size - 1].saw_folder = true }
  was_left_out
}

fn Stint.covers(self, name: Str) -> Bool { names.matches(@files, name) }

// If the pattern changed at the look of this number, returns the `wanted` files that it left out.
pub fn Coverage.left_out_from(self, number: Int, wanted: Pattern?) -> List<Text>? {
  at = @stints.partition_point(stint => stint.first_look < number)
  stint = try @stints.get(at)
  if stint.first_look != number { return none }
  @there_since.filter_map((name, since) => {
    is_left_out = since <= at and names.matches(wanted, name) and not stint.covers(name)
    if is_left_out { some(copy name) } else { none }
  })
}
