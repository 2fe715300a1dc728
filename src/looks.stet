// What the watcher finds when it reads the logger's folder.
import ./card { Change }
import ./evidence { Time }
import ./names { Pattern }

// One look at the logger's folder, which takes from `began` to `ended`.
pub data Look {
  began: Time,
  ended: Time,
  changes: List<Change> = [],
  sight: Sight = :all_but([]),
  // The files that have had readings, and have gone or come back since the look before. They all go
  // if the folder can't be read.
  gone: List<Text> = [],
  back: List<Text> = [],
}

// Which of the logger's files a look could read.
pub type Sight =
  | all_but(unread: List<Text>)
  | no_file  // It couldn't read the folder, or that had none of them.

// One that couldn't see the logger's files.
pub fn Look.blind(time: Time) -> Look { Look { began: time, ended: time, sight: :no_file } }

pub fn Look.saw_no_file(self) -> Bool { @sight is :no_file }

// The files that it found, and couldn't read.
pub fn Look.unread(self) -> [Text] {
  match @sight {
    :all_but(unread) => unread
    :no_file => []
  }
}

// Whether some file couldn't be read. The look then doesn't show that the logger was silent.
pub fn Look.is_partial(self) -> Bool {
  claim result == (@sight != :all_but([]))

  @saw_no_file() or not @unread().is_empty()
}

// The look as it would have been if only the files that match had been read.
pub fn Look.limited_to(self, files: Pattern?) -> Look {
  // It keeps all that was found of those files, and nothing of the others.
  claim every change: Change {
    result.changes.has(change) == (@changes.has(change) and names.matches(files, change.name))
  }

  changes = @changes.filter(change => names.matches(files, change.name))
  sight: Sight = match @sight {
    :all_but(unread) => :all_but(unread.filter(name => names.matches(files, name)))
    :no_file => :no_file
  }

  gone = @gone.filter(name => names.matches(files, name))
  back = @back.filter(name => names.matches(files, name))
  Look { began: @began, ended: @ended, changes, sight, gone, back }
}
