import shading { black, white }

// The pixels that a letter inks, when it's written with room to spare all round.
fn ink_of(letter: Char) -> List<(Int, Int)> {
  var canvas = Canvas(40, 40, white)
  write(edit canvas, "{letter}", 10, 10, black)
  List
    .filled_by(1600, at => (at % 40, at / 40))
    .filter(((x, y)) => canvas.hex_at(x, y) != 0xff_ff_ff)
}

test "each letter looks different, and stays within its width" {
  inks = "0123456789abcdefghijklmnopqrstuvwxyz/ ".char_list().map(ink_of)
  expect Set.of(inks).size == inks.size
  expect inks.all(ink => ink.all(((x, _)) => 10 <= x < 10 + width_of("m")))
}
