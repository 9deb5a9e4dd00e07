// Reads signs that may have spaces in front of them.
import scan { Scanner }

// Unlike `eat_token`, this leaves the spaces if the token isn't there.
pub fn eat_after_spaces(edit input: Scanner, token: Str) -> Bool {
  is_next(input, token) and input.eat_token(token)
}

pub fn eat_one_of(edit input: Scanner, tokens: [Str]) -> Bool {
  for token in tokens {
    if eat_after_spaces(edit input, token) { return true }
  }

  false
}

pub fn is_next(input: Scanner, token: Str) -> Bool { input.rest.trim_start().starts_with(token) }
