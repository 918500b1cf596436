import shading { vec2 }
import ./fixtures { speed_table }

fn luminance(color: Rgb) -> F32 { 0.2126 * color.r + 0.7152 * color.g + 0.0722 * color.b }

fn is_gray(color: Rgb) -> Bool {
  abs(color.r - color.g) < 0.06 and abs(color.g - color.b) < 0.06
}

test "a higher speed is lighter, and no speed is gray" {
  speeds = speed_table(List.filled_by(1001, speed => (speed, speed)))
  for speed in 1..=1000 {
    expect luminance(speed_color(speed, speeds)) > luminance(speed_color(speed - 1, speeds))
    expect not is_gray(speed_color(speed, speeds))
  }
}

test "the slowest crawl is far lighter than a stop, and a table of zeros is all stopped" {
  speeds = speed_table([(0, 1), (1, Int.max_value())])
  expect luminance(speed_color(1, speeds)) > 2 * luminance(stopped)
  expect speed_color(0, speed_table([(0, 0)])) == stopped
}

test "a table's only speed above zero is green" {
  expect speed_color(7, speed_table([(0, 0), (1, 7), (2, 7)])) == ramp[3]
}

test "hatching is gray, and unseen ground is no lighter than a stop" (x: u8, y: u8) {
  pixel = vec2(F32(x) + 0.5, F32(y) + 0.5)
  expect is_gray(fenced_off(pixel))
  expect luminance(unseen(pixel)) < luminance(stopped) + 0.001
}
