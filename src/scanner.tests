import file_details
import system { FakeDisk }
import tasks
import unix { FakeProcess, Process }

with Fs, Disk, FileInfo, FileControl = FakeDisk.new(), Process = FakeProcess.new()

type FileNumber = Int where 0 <= it <= 2

type Step = add_line(FileNumber) | empty(FileNumber) | lock_or_unlock(FileNumber) | scan

data LogFile { text: Text = "", is_locked: Bool = false }

fn LogFile.save(self, number: Int) {
  _ = tasks.sleep(1s)
  io.remove("card/{number}")
  io.save("card/{number}", @text)
  if @is_locked { file_details.chmod("card/{number}", 0) }
}

test "every line that any try could read is reported, and only once" (steps: List<Step>) {
  var scanner = Scanner("card"), known = Card.new(), files = List.filled(3, LogFile {})
  var readable = Set<Text>(), reported = List<Text>()
  io.make_folders("card")
  for stamp, step in steps + [:scan, :scan, :scan] {
    match step {
      :add_line(number) => files[number].text.add("{stamp},grid\n")
      :empty(number) => files[number].text.clear()
      :lock_or_unlock(number) => files[number].is_locked = not files[number].is_locked
      :scan => {
        for file in files.filter(file => not file.is_locked) {
          for line in file.text.lines() { _ = readable.add(line) }
        }

        scan = scanner.scan(known, MachineClock { boot_id: "a", started: 0 }) else continue
        for change in scan.look.changes {
          _ = known.apply(change)
          for line in change.added.lines() { reported.push(line) }
        }
      }
    }

    if step is :add_line(number) | :empty(number) | :lock_or_unlock(number) {
      files[number].save(number)
    }
  }

  expect reported.sorted() == readable.keys().sorted()
}
