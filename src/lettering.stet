// A small font of pen strokes, for the key and the axes. It has digits, lower case and a slash.
import shading { Rgb, Vec2, vec2 }
import ./canvas { Canvas, Pen }

// These are in pixels.
pub const digit_height = 14
const advance = 12
const unit = 2

// Strokes are separated by commas. A point is two digits: x from 0 to 4, and then y, which runs
// from 0 at the top of a digit, through 7 on the baseline, to 9.
table strokes_of(letter: Char) -> Str {
  '0'  => "10 30 41 46 37 17 06 01 10"
  '1'  => "11 20 27,17 37"
  '2'  => "01 10 30 41 42 06 07 47"
  '3'  => "01 10 30 41 42 33 23,33 44 46 37 17 06"
  '4'  => "37 30 04 05 45"
  '5'  => "40 00 03 33 44 46 37 17 06"
  '6'  => "30 20 02 06 17 37 46 44 33 03"
  '7'  => "00 40 41 17"
  '8'  => "13 02 01 10 30 41 42 33 13 04 06 17 37 46 44 33"
  '9'  => "17 27 45 41 30 10 01 03 14 44"
  'a'  => "12 32 43 47,44 14 05 06 17 37 46"
  'b'  => "00 07 37 46 43 32 02"
  'c'  => "42 12 03 06 17 47"
  'd'  => "40 47 17 06 03 12 42"
  'e'  => "04 44 43 32 12 03 06 17 37"
  'f'  => "17 11 20 40,03 33"
  'g'  => "47 17 06 03 12 42 48 39 19"
  'h'  => "00 07,02 32 43 47"
  'i'  => "20 20,12 22 27,17 37"
  'j'  => "30 30,22 32 38 29 19"
  'k'  => "00 07,32 05,14 47"
  'l'  => "10 20 26 37"
  'm'  => "07 02 32 43 47,22 27"
  'n'  => "07 02 32 43 47"
  'o'  => "12 32 43 46 37 17 06 03 12"
  'p'  => "09 02 32 43 46 37 07"
  'q'  => "49 42 12 03 06 17 47"
  'r'  => "12 17,14 32 42"
  's'  => "42 12 03 14 35 46 37 07"
  't'  => "10 16 27 37,02 32"
  'u'  => "02 06 17 47 42"
  'v'  => "02 27 42"
  'w'  => "02 17 24 37 42"
  'x'  => "02 47,42 07"
  'y'  => "02 27,42 27 19 09"
  'z'  => "02 42 07 47"
  '/'  => "40 08"
  ' '  => ""
  else => panic("the font has every letter of the map's own labels")
}

pub fn width_of(text: Str) -> Int { text.size * advance }

// `left` and `top` are those of the first letter's box.
pub fn write(edit canvas: Canvas, text: Str, left: Int, top: Int, color: Rgb) {
  pen = Pen { color, width: 2 }
  for index, letter in text.char_list() {
    corner = vec2(F32(left + index * advance + unit), F32(top))
    for stroke in strokes_of(letter).split(',') {
      points = stroke.words().map(digits => corner + offset_of(digits))
      for at in 1..points.size { canvas.stroke(points[at - 1], points[at], pen) }
    }
  }
}

fn offset_of(digits: Str) -> Vec2 { vec2(F32(digits[0] - '0'), F32(digits[1] - '0')) * F32(unit) }
