// The logger's lines, such as "3600,generator".

pub type Source = grid | battery | generator

// Milliseconds on the logger's clock, which starts from 0 at each boot and counts 32-bit seconds.
pub type Uptime = Int where 0 <= it <= 0xffff_ffff * 1000

pub data Reading { uptime: Uptime, source: Source }

// Reads "SECONDS,SOURCE". Any further columns are ignored.
pub fn parse(line: Str) -> Reading? {
  // The diary's error ranges rely on this, since it rounds a boot's start once for all its
  // readings.
  claim if result is some(reading) { reading.uptime % 1000 == 0 }

  (stamp, rest) = line.cut(',')
  (word, _) = (try rest).cut(',')
  seconds = try u32.of(try stamp.trim().parse_digits(10))
  source = try Source.from_name(word.trim().lower_ascii())
  Reading { uptime: Int(seconds) * 1000, source }
}

// Any other line that isn't blank is junk.
pub fn is_reading(line: Str) -> Bool { parse(line) is not none }

test "a line has whole seconds and a source" {
  expect parse("0,grid") == Reading { uptime: 0, source: :grid }
  expect parse(" 0060 , Battery\r") == Reading { uptime: 60_000, source: :battery }
  expect parse("4294967295,generator,229V") == Reading { uptime: 4294967295000, source: :generator }
}

test "a line without whole seconds and a known source isn't a reading" {
  line = each("", "60", "60,", ",grid", "-1,grid", "1.5,grid", "60,gen", "4294967296,grid")
  expect parse(line) is none
}
