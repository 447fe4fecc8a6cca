// Reads gears as the user writes them, on the command line or in a box file.
must only panic explicitly

import ./gear { Gear, Pitch }
import ./train { Teeth, max_teeth }

const max_pitch_length = 20

pub data BadWord { message: Text }

fn reject(take message: Text) -> never { fail BadWord { message } }

const byte_order_mark = "\u{feff}"
const line_ends = ascii_set("\r\n")
const blanks = ascii_set(" \t")

// Reads a box file's gears. A failure's message starts with the number of its line.
pub fn read_lines(contents: [u8]) -> List<Gear> {
  // Bytes that aren't UTF-8 are harmless in a comment, and make a bad word anywhere else.
  text = contents.utf8_lossy().trim_prefix(byte_order_mark).replace("\r\n", "\n")
  var gears = List<Gear>()
  for index, line in text.split_in(line_ends) {
    read_line(line, edit gears) catch bad { reject("line {index + 1}: {bad.message}") }
  }

  gears
}

fn read_line(line: Str, edit gears: List<Gear>) {
  var pitch: Pitch = ""
  for at, word in line.cut('#').0.split_in(blanks).filter(part => not part.is_empty()) {
    if at == 0 and word.strip_prefix("@") is some(name) {
      pitch = read_pitch(name, word)
    } else {
      gears.push(read_gear(word, pitch))
    }
  }
}

// Reads TEETH@PITCH, or TEETH for a gear of the usual pitch.
pub fn read_gear(word: Str, usual_pitch: Str = "") -> Gear {
  (digits, mark) = word.cut('@')
  teeth = read_teeth(digits, word)
  Gear { teeth, pitch: if mark is some(name) { read_pitch(name, word) } else { usual_pitch } }
}

fn read_teeth(digits: Str, word: Str) -> Teeth {
  if not digits.bytes.all(byte => byte.is_digit()) or digits.bytes.all(byte => byte == '0') {
    fault = if digits == word { "isn't" } else { "doesn't start with" }
    reject("\"{word}\" {fault} a tooth count, which is a whole number from 1 to {max_teeth}")
  }

  if digits.to_int() is some(number) and Teeth.of(number) is some(teeth) { return teeth }
  overflow = "a gear of {digits} teeth would overflow the arithmetic: the limit is {max_teeth}"
  reject(if digits == word { overflow } else { "\"{word}\" is too large, as {overflow}" })
}

fn read_pitch(name: Str, word: Str) -> Pitch {
  is_name = name.bytes.all(byte => byte.is_letter() or byte.is_digit() or byte is '.' | '-')
  if is_name and 1 <= name.size <= max_pitch_length { return name.lower_ascii() }
  reject(
    "\"{word}\" has a bad pitch: a pitch is 1 to {max_pitch_length} ASCII letters, digits, dots or "
      + "hyphens"
  )
}
