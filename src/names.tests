test "a pattern matches a whole name, with exact case" {
  expect matches("LOG#.CSV", each("LOG1.CSV", "LOG007.CSV"))
  expect not matches(
    "LOG#.CSV",
    each("LOG.CSV", "log1.csv", "LOG1.CSV.bak", "xLOG1.CSV", "LOG#.CSV"),
  )
}

test "only # and * are special" {
  expect matches(`[a]?\{é}.`, `[a]?\{é}.`)
  expect not matches(each("?", "[a]", ".", `\a`), "a")
}

test "a pattern with many wildcards is still quick" {
  expect not matches("*#".repeat(1000) + "x", "1".repeat(255))
}

// Tries every way of giving some of the name to the first symbol.
fn slowly_matches(pattern: Str, name: Str) -> Bool {
  symbol = pattern.get(0) else return name.is_empty()
  for size in 0..=name.size {
    taken = name[..size]
    fits = match symbol {
      '*' => true
      '#' => size > 0 and taken.bytes.all(byte => byte is '0'..='9')
      else => taken == pattern[..1]
    }

    if fits and slowly_matches(pattern[1..], name[size..]) { return true }
  }

  false
}

// Every text of one to four of these characters.
fn short_texts() -> List<Text> {
  var all: List<Text> = [""]
  for _ in 0..4 {
    all = [""] + all.flat_map(text => ["a", "1", "2", "#", "*"].map(last => text + last))
  }

  all.filter(text => not text.is_empty())
}

test "every short pattern matches what a slow model says that it does" {
  texts = short_texts()
  for pattern in texts {
    for name in texts {
      expect matches(pattern, name) == slowly_matches(pattern, name)
    }
  }
}

test "names are alike if only their numbers differ" {
  expect two_unalike([]) is none and two_unalike(["L1-2.CSV", "L007-30.CSV"]) is none
  other: Text = each("LOG.CSV", "log1.CSV", "LOG#.CSV", "LOG1 (2).CSV", "1LOG.CSV")
  expect two_unalike(["LOG1.CSV", "LOG22.CSV", other]) == ("LOG1.CSV", other)
}
