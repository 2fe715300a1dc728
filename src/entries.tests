const clock = MachineClock { boot_id: "a", started: 5 }

const settings_json = `"logger":{"interval":60000,"slack":5000}`

const look_json = `"look":{"began":9,"ended":9,"changes":[],"is_partial":false,"unread":[],"gone":[],"back":[]},"clock":{"boot_id":"a","started":5}`

fn encode(entry: Entry) -> Text { entry.into_saved().encode() }

fn quiet(unread: List<Text>) -> Look { Look { began: 8, ended: 8, sight: :all_but(unread) } }

test "each kind of entry keeps its saved form" {
  (kind, fields) = each(
    (Kind.first_look(Logger {}, none), "{settings_json},{look_json}"),
    (:later_look(none), "{look_json}"),
    (Kind.later_look(quiet([])), `"quiet_at":8,` + look_json),
    (Kind.later_look(quiet(["x"])), `"quiet_at":8,"quiet_unread":["x"],` + look_json),
    (Kind.failed_look(Logger {}), "{settings_json},{look_json}," + `"note":"away"`),
    (Kind.started, look_json + `,"note":"started"`),
    (Kind.following, look_json + `,"note":"following"`),
    (Kind.away, look_json + `,"note":"away"`),
  )

  entry = Entry { kind, look: Look { began: 9, ended: 9 }, clock }
  expect encode(entry) == "\{{fields}}" and decode("\{{fields}}") == entry
}

test "what a look could see keeps its saved form" {
  (sight, fields) = each(
    (Sight.all_but([]), `"is_partial":false,"unread":[]`),
    (:all_but(["x"]), `"is_partial":true,"unread":["x"]`),
    (:no_file, `"is_partial":true,"unread":[]`),
  )

  entry = Entry { kind: :later_look(none), look: Look { began: 9, ended: 9, sight }, clock }
  expect encode(entry).contains(fields) and decode(encode(entry)) == entry
}

test "every entry begins with one of the opening fields, and its look reads back" (entry: Entry) {
  expect opening_fields.any(field => encode(entry).starts_with("\{\"{field}\":"))
  expect decode(encode(entry))?.look == entry.look
}
