// The kinds of text that callers send.
import unicode

pub type Name = Text where is_name(it), "must have 1 to 200 characters, and not be blank"

fn is_name(text: Str) -> Bool {
  text.char_count() <= 200 and not unicode.trim(text).is_empty()
}

// A region is stored and compared in this form, so that "Assam" and "assam " are one place.
pub fn region_key(region: Str) -> Text { unicode.name_key(region) }

// This is the only text of a blender's that floor staff see. Its form keeps out a word of three
// letters or more, but not a name that's spelled in pieces.
pub type BinCode = Text
  where is_bin_code(it),
    "must have 1 to 20 capitals, digits and hyphens, with a digit and never three letters in a row"

fn is_bin_code(text: Str) -> Bool {
  code = text.bytes
  code.size <= 20
    and code.all(byte => byte is 'A'..='Z' | '0'..='9' | '-')
    and code.any(byte => byte.is_digit())
    and text.split_in(not_letters).all(letters => letters.size < 3)
}

const not_letters = ascii_set("0123456789-")

expect ["A-12", "7", "WH2-AB-14", "AS-SA-M1"].all(code => is_bin_code(code))

expect not ["", "-", "A", "a-12", "A 12", "ASSAM-1", "1-TEA", "É1", "1".repeat(21)].any(
  code => is_bin_code(code)
)
