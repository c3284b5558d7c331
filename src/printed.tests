// Helpers for tests that read what the program printed.

fn has_token(line: Str) -> Bool {
  ["  next ", "  prev ", "bookmark "].any(label => line.starts_with(label))
}

// Tokens differ from store to store, so this leaves only their labels.
pub fn without_tokens(output: Str) -> Text {
  output.lines()
    .map(line => "{if has_token(line) { line.cut_last(' ').0 } else { line }}\n")
    .join("")
}

fn token_on(line: Str) -> Text { line.cut_last(' ').1 else panic("no token") }

pub fn tokens_in(output: Str) -> List<Text> { output.lines().filter(has_token).map(token_on) }

// Returns the last token with this label.
pub fn token_in(output: Str, label: Str) -> Text {
  line = output.lines().last_where(line => line.trim_start().starts_with("{label} "))
  token_on(line else panic("no token"))
}
