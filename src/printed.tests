// Helpers for tests that read what the program printed.

// Tokens differ from store to store, so this leaves only their labels.
pub fn without_tokens(output: Str) -> Text {
  output.lines()
    .map(line => if line.starts_with("  next ") or line.starts_with("  prev ") {
      "{line[..6]}\n"
    } else {
      "{line}\n"
    })
    .join("")
}

// Returns the last token with this label.
pub fn token_in(output: Str, label: Str) -> Text {
  line = output.lines().last_where(line => line.starts_with("  {label} ")) else panic("no token")
  line[7..]
}
