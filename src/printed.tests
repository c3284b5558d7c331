// Helpers for tests that read what the program printed.

fn has_token(line: Str) -> Bool { line.starts_with("  next ") or line.starts_with("  prev ") }

// Tokens differ from store to store, so this leaves only their labels.
pub fn without_tokens(output: Str) -> Text {
  output.lines().map(line => if has_token(line) { "{line[..6]}\n" } else { "{line}\n" }).join("")
}

pub fn tokens_in(output: Str) -> List<Text> {
  output.lines().filter(has_token).map(line => "{line[7..]}")
}

// Returns the last token with this label.
pub fn token_in(output: Str, label: Str) -> Text {
  line = output.lines().last_where(line => line.starts_with("  {label} ")) else panic("no token")
  line[7..]
}
