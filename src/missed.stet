// The logger's files that the looks have missed. One is unread if it couldn't be read, left out if
// the pattern of the time didn't match it, and gone if it has had readings and isn't there.
import ./evidence { Time, long_ago }
import ./looks { Look }

pub type MissedFiles {
  // Any line that's found from now on arrived after this, unless its file is in `unread`.
  last_read: Time? = none,
  // The last look from before the first reading. It may have been at the wrong folder, so it isn't
  // `last_read`.
  pub readonly last_empty_look: Time = long_ago,
  // Those that the last look to see the folder missed.
  unread: Map<Text, UnreadFile> = Map(),
  // Those that the looks are leaving out, as they stood before. They join `unread` afterward.
  left_out: Map<Text, UnreadFile> = Map(),
  // There may be thousands of those, so this stands for all their `is_overtaken` until then.
  are_left_out_overtaken: Bool = false,
  gone: Set<Text> = Set(),
  // Those that have gone since a new reading was last found. The logger may be writing to them.
  pub readonly awaited: Set<Text> = Set(),
}

pub data UnreadFile {
  last_read: Time?,
  is_overtaken: Bool,  // whether readings have been found in other files since then
  was_left_out: Bool = false,
}

pub fn MissedFiles.new() -> MissedFiles { MissedFiles {} }

pub fn MissedFiles.unread_file(self, name: Str) -> UnreadFile? { @unread.get(name) }

pub fn MissedFiles.is_left_out(self, name: Str) -> Bool { @left_out.has(name) }

pub spec fn MissedFiles.leaves_none_out(self) -> Bool { @left_out.is_empty() }

// When a look last showed that this file had nothing more in it.
pub fn MissedFiles.last_read_of(self, name: Str) -> Time? {
  if @unread.get(name) is some(file) { file.last_read } else { @last_read }
}

// Whether the latest look could read all of the logger's files.
pub fn MissedFiles.is_whole(self, latest: Look) -> Bool {
  not latest.is_partial() and @left_out.is_empty() and @awaited.is_empty()
}

// The logs that were there at the latest look, and aren't among the files that are present.
pub fn MissedFiles.newly_gone(self, logs: [Text], present: [Text]) -> List<Text> {
  listed = Set.of(present)
  logs.filter(name => not listed.has(name) and not @gone.has(name))
}

// The logs that weren't there at the latest look, and are among those files.
pub fn MissedFiles.newly_back(self, present: [Text]) -> List<Text> {
  present.filter(name => @gone.has(name))
}

// Takes the looks from now on to say nothing about these files.
pub fn MissedFiles.leave_out(edit self, names: [Text]) {
  are_overtaken = replace(edit @are_left_out_overtaken, false)
  for name, file in @left_out {
    is_overtaken = file.is_overtaken or are_overtaken
    @unread[name] = UnreadFile { ..file, is_overtaken, was_left_out: true }
  }

  @left_out = Map.of(names, name => (name, @as_unread(name, has_news: false)))
}

// Takes in the files that a look found to have gone or come back.
pub fn MissedFiles.add_gone(edit self, look: Look) {
  for name in look.back { _ = @gone.swap_remove(name) }
  @gone.extend(look.gone)
  @awaited = @awaited.difference(Set.of(look.back))
  @awaited.extend(look.gone)
}

// Takes in a look. `has_news` is whether it found a new reading, and `has_boot` whether any look
// has. Returns whether a file was still awaited at it, even if its news has ended the wait.
pub fn MissedFiles.add_look(edit self, look: Look, has_news: Bool, has_boot: Bool) -> Bool {
  @add_gone(look)
  was_awaiting = not @awaited.is_empty()
  if has_news {
    @awaited = Set()
    @are_left_out_overtaken = true
  }

  if not look.saw_no_file() {
    @unread = Map.of(look.unread(), name => (name, @as_unread(name, has_news)))
    if has_boot { @last_read = look.began } else { @last_empty_look = look.began }
  }

  was_awaiting
}

fn MissedFiles.as_unread(self, name: Str, has_news: Bool) -> UnreadFile {
  is_overtaken = has_news or (@unread.get(name)?.is_overtaken else false)
  UnreadFile { last_read: @last_read_of(name), is_overtaken }
}
