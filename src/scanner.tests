import file_details
import system { At, FakeDisk, Fs }
import tasks
import unix { FakeProcess, Process }

with Fs, Disk, FileInfo, FileControl = FakeDisk.new(), Process = FakeProcess.new()

type FileNumber = Int where 0 <= it <= 2

// A locked file can't be opened, and a damaged one can't even be looked up.
type Fault = locked | damaged

type Step = add_line(FileNumber) | empty(FileNumber) | set_fault(FileNumber, Fault?) | scan

data LogFile { text: Text = "", fault: Fault? = none }

fn LogFile.save(self, number: Int) {
  _ = tasks.sleep(1s)
  Fs.denied.retain(path => path != "card/{number}")
  io.remove("card/{number}")
  io.save("card/{number}", @text)
  if @fault is some(:locked) { file_details.chmod("card/{number}", 0) }
  if @fault is some(:damaged) { Fs.denied.push("card/{number}") }
}

fn Scanner.try_once(edit self, known: Card) -> Scan? {
  outcome = @scan(known, MissedFiles(), MachineClock { boot_id: "a", started: 0 })
  expect outcome is not :failed(_)
  if outcome is :settled(scan) | :salvaged(scan) { scan } else { none }
}

test "every line that any try could read is reported, and only once" (steps: List<Step>) {
  var scanner = Scanner("card"), known = Card.new(), files = List.filled(3, LogFile {})
  var readable = Set<Text>(), reported = List<Text>()
  io.make_folders("card")
  for stamp, step in steps + [:scan, :scan, :scan] {
    match step {
      :add_line(number) => files[number].text.add("{stamp},grid\n")
      :empty(number) => files[number].text.clear()
      :set_fault(number, fault) => files[number].fault = fault
      :scan => {
        for file in files.filter(file => file.fault is none) {
          for line in file.text.lines() { _ = readable.add(line) }
        }

        scan = scanner.try_once(known) else continue
        for change in scan.look.changes {
          _ = known.apply(change)
          for line in change.added.lines() { reported.push(line) }
        }
      }
    }

    if step is :add_line(number) | :empty(number) | :set_fault(number, _) {
      files[number].save(number)
    }
  }

  expect reported.sorted() == readable.keys().sorted()
}

// What a failing card says when it's asked for a file's details.
type Reply = truthful | error | resized

// Gives these replies in turn, over and over, for all but the file with `sound_line`.
type FailingCard { replies: List<Reply>, asked: Int = 0 }

FailingCard is Fs {
  fn stat_path(edit self, at: At) -> Fs.stat_path {
    truth = Fs.stat_path(at)
    if truth is not :ok(stat) or stat.size == sound_line.size { return truth }
    @asked += 1
    match @replies[@asked % @replies.size] {
      :truthful => truth
      :error => :failed(:other)
      :resized => :ok(io.Stat { ..stat, size: 100 + @asked })
    }
  }

  forward begin, read, write, list, list_with_stat, prefetch, mkdir, mkdir_above, rename, remove
}

const sound_line = "0,grid\n"

test "however other files fail, a sound one waits no longer than a second try for each" (
  first: Reply,
  rest: List<Reply>,
  can_be_opened: Bool,
) {
  io.make_folders("card/folder")
  io.save("card/sound", sound_line)
  for number in 0..2 {
    LogFile { fault: if can_be_opened { none } else { :locked } }.save(number)
  }

  // A file that can be read, and never rests, does hold up the others.
  replies = ([first] + rest).map(reply => if can_be_opened and reply is :resized {
    Reply.error
  } else {
    reply
  })

  var scanner = Scanner("card"), reported = List<Text>()
  with Fs = FailingCard { replies } {
    for _ in 0..=3 {
      scan = scanner.try_once(Card.new()) else continue
      for change in scan.look.changes { reported.push(change.added) }
    }
  }

  expect reported.has(sound_line)
}
