// Reads gears as the user writes them.
must only panic explicitly

import ./gear { Gear, Pitch }
import ./train { Teeth, max_teeth }

const max_pitch_length = 20

pub data BadWord { message: Text }

fn reject(take message: Text) -> never { fail BadWord { message } }

// Reads TEETH or TEETH@PITCH.
pub fn read_gear(word: Str) -> Gear {
  (digits, mark) = word.cut('@')
  teeth = read_teeth(digits, word)
  Gear { teeth, pitch: if mark is some(name) { read_pitch(name, word) } else { "" } }
}

fn read_teeth(digits: Str, word: Str) -> Teeth {
  if not digits.bytes.all(byte => byte.is_digit()) or digits.bytes.all(byte => byte == '0') {
    fault = if digits == word { "isn't" } else { "doesn't start with" }
    reject("\"{word}\" {fault} a tooth count, which is a whole number from 1 to {max_teeth}")
  }

  if digits.to_int() is some(number) and Teeth.of(number) is some(teeth) { return teeth }
  overflow = "a gear of {digits} teeth would overflow the arithmetic: the limit is {max_teeth}"
  reject(if digits == word { overflow } else { "\"{word}\" is too large, as {overflow}" })
}

fn read_pitch(name: Str, word: Str) -> Pitch {
  is_name = name.bytes.all(byte => byte.is_letter() or byte.is_digit() or byte is '.' | '-')
  if is_name and 1 <= name.size <= max_pitch_length { return name.lower_ascii() }
  reject(
    "\"{word}\" has a bad pitch: a pitch is 1 to {max_pitch_length} ASCII letters, digits, dots or "
      + "hyphens"
  )
}
