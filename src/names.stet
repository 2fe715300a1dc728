// Tells the logger's files from others by their names.

// `#` is one or more digits, `*` is any text or none, and all else stands for itself.
pub type Pattern = Text where not it.is_empty() and not it.has('/'), "can't be empty or have a /"

// Whether the pattern matches the whole name. With no pattern, every name matches.
pub fn matches(pattern: Pattern?, name: Str) -> Bool {
  symbols = pattern else return true

  // `ends[n]` is whether the symbols so far match the name's first n bytes.
  var ends = List.filled_by(name.size + 1, size => size == 0)
  for symbol in symbols.bytes {
    var ended_before = ends[0]
    ends[0] = ends[0] and symbol == '*'
    for at, byte in name.bytes {
      is_end = match symbol {
        '*' => ends[at + 1] or ends[at]
        '#' => byte.is_digit() and (ended_before or ends[at])
        else => byte == symbol and ended_before
      }

      ended_before = replace(edit ends[at + 1], is_end)
    }
  }

  ends[name.size]
}

// Returns two names that differ in more than their numbers, if any do.
pub fn two_unalike(all: [Text]) -> (Text, Text)? {
  first = try all.first()
  shape = shape_of(first)
  (first, try all.first_where(name => shape_of(name) != shape))
}

// The name with a 0 for each of its numbers.
fn shape_of(name: Str) -> List<u8> {
  var shape = List<u8>()
  for part in name.bytes.chunks_by(byte => byte.is_digit()) {
    if part[0].is_digit() { shape.push('0') } else { shape.extend(part) }
  }

  shape
}
