import shading { vec2 }

fn luminance(color: Rgb) -> F32 { 0.2126 * color.r + 0.7152 * color.g + 0.0722 * color.b }

fn is_gray(color: Rgb) -> Bool {
  abs(color.r - color.g) < 0.06 and abs(color.g - color.b) < 0.06
}

test "a higher speed is lighter, and no speed is gray" {
  for speed in 1..=1000 {
    expect luminance(speed_color(speed, 1000)) > luminance(speed_color(speed - 1, 1000))
    expect not is_gray(speed_color(speed, 1000))
  }
}

test "the slowest crawl is far lighter than a stop, and a table of zeros is all stopped" {
  expect luminance(speed_color(1, Int.max_value())) > 2 * luminance(stopped)
  expect speed_color(0, 0) == stopped
}

test "hatching is gray, and unseen ground is no lighter than a stop" (x: u8, y: u8) {
  pixel = vec2(F32(x) + 0.5, F32(y) + 0.5)
  expect is_gray(fenced_off(pixel))
  expect luminance(unseen(pixel)) < luminance(stopped) + 0.001
}
