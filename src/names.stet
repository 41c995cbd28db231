// The names of shots and recorders. They end up in the names of folders and files.

// Linux allows 255 bytes in a file's name, which has to hold a shot, a recorder and two numbers.
const max_name_bytes = 100

pub type Name = Text
  where is_name(it),
    "has to be 1 to 100 letters, digits, '.', '-' or '_', and begin with a letter or digit"

pub fn is_name(text: Str) -> Bool {
  first = text.get(0) else return false
  text.size <= max_name_bytes
    and (first.is_letter() or first.is_digit())
    and text.bytes.all(byte => byte.is_letter() or byte.is_digit() or byte is '.' | '-' | '_')
}

test "a name can't leave its folder, hide, or pass for an option" {
  expect is_name(each("12A", "sc4.wide", "led-wall_2"))
  expect not is_name(each("", "..", ".slate", "a/b", "-x", "a b", "a\n", "é"))
  expect is_name("a".repeat(100)) and not is_name("a".repeat(101))
}
