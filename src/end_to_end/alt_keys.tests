// Keys that are pressed with Alt.
import server/scenarios
import ../director { down }
import ./machine { press }
import ../main { opened, saved, with_queen }

// A terminal sends Alt and a key as Esc and that key.
fn alt(key: Str) -> Text { "\x1b{key}" }

test "a name can be corrected with Alt-Backspace, and only Esc alone closes its form"
    with scenarios {
  with_queen(() => {
    (process, before) = (opened("Queen"), saved())
    typed = press(process, "nFifth{alt("\x7f")}Sixth")
    expect saved() == before and typed.contains("New role") and typed.contains(" Sixth")
    for key in ["b", "x", "q", "\r"] { expect press(process, alt(key)).contains("New role") }

    expect not press(process, "\x1b").contains("New role")
    for key in ["x", "q"] { _ = press(process, alt(key)) }
    expect process.exit_code() is none and saved() == before
  })
}

// Every key, as a terminal sends it with Alt held. Those for moving about have two forms.
fn keys_with_alt() -> List<Text> {
  var keys = List.filled_by(128, code => alt("{Char(u8(code))}"))
  keys.push(alt("é"))
  for end in ["A", "B", "C", "D", "F", "H", "Z"] { keys += [alt("\x1b[{end}"), "\x1b[1;3{end}"] }
  for code in 2..=6 { keys += [alt("\x1b[{code}~"), "\x1b[{code};3~"] }
  keys
}

test "wherever it's pressed, a key with Alt does nothing but edit a form's line" with scenarios {
  set_time_limit(120s)
  (keys, sign) = each(
    ("1", "Queen"),
    ("2{down}", "approve"),
    ("2{down}\r", "Moving Queen"),
    ("3", "book all"),
    ("3\r", "Who dresses"),
    ("4", "Backstage plot"),
    ("?", "Keys (Esc closes)"),
    ("2nDi", "New actor"),
    ("s4:00\r1:30", "Shift the later cues"),
  )

  with_queen(() => {
    process = opened("Queen")
    _ = press(process, "t!\r\r")
    (before, shown) = (saved(), press(process, keys))
    expect shown.contains(sign)
    for key in keys_with_alt() {
      now = press(process, key)
      expect saved() == before and process.exit_code() is none and now.contains(sign)
      expect now == shown or shown.contains("Esc cancels")
    }
  })
}
