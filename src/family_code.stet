// The code that someone gives to ask to join a family.

// It may be read out over the phone, so it has no characters that are easily mixed up.
const characters = "ABCDEFGHJKMNPQRSTUVWXYZ23456789"
const length = 8

pub fn random() -> Text {
  var code = ""
  for _ in 0..length {
    code.push_char(Char(characters[Random.below(characters.size)]))
  }

  code
}

pub fn as_shown(code: Str) -> Text { "{code[..length / 2]}-{code[length / 2..]}" }

pub fn as_saved(typed: Str) -> Text { typed.replace("-", "").replace(" ", "").upper_ascii() }

expect as_shown("K7QM2X9D") == "K7QM-2X9D"
expect as_saved(" k7qm-2x9d ") == "K7QM2X9D"
