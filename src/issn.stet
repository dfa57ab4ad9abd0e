// The number that identifies a journal, such as 0028-0836.

// Returns the ISSN in its usual form, or none if it's malformed or its check digit is wrong.
pub fn tidy(typed: Str) -> Text? {
  code = typed.replace("-", "").replace(" ", "").upper_ascii()
  if code.size != 8 { return none }

  var total = 0
  for i, c in code.bytes {
    digit = if i == 7 and c == 'X' { 10 } else { Int(try c.to_digit(10)) }
    total += digit * (8 - i)
  }

  if total % 11 == 0 { "{code[..4]}-{code[4..]}" } else { none }
}

expect tidy(" 00280836") == "0028-0836"
expect tidy("0021-891x") == "0021-891X"
expect tidy("0028-0837") is none and tidy("0028-083") is none and tidy("X028-0836") is none
