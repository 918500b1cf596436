// The map's colors and patterns. Patterns are measured in pixels, so they look the same at any
// scale.
import shading { Rgb, Vec2, abs, modulo, smoothstep, srgb }
import ./canvas { Pen }
import ./speeds { Speed, Table }

pub const paper = srgb(0xff_ff_ff)
pub const ink = srgb(0x22_26_2d)
pub const reach = srgb(0x7d_12_1e)
pub const contour = srgb(0x3a_22_14)
const stopped = srgb(0xbe_2a_2e)
const unseen_dots = srgb(0x4f_0a_14)
const hatch_ground = srgb(0xd3_d6_db)
const hatch_lines = srgb(0x7b_82_8d)

pub const fence_pen = Pen { color: srgb(0x16_19_1f), width: 5 }
pub const sensor_pen = Pen { color: srgb(0x14_55_d8), width: 2, spares_reserved: true }
pub const reach_pen = Pen { color: srgb(0x38_05_0c), width: 2 }
pub const way_pen = Pen { color: srgb(0xff_00_ff), width: 3 }

// Each is lighter than the last, so the order survives a gray print and color blindness.
const ramp = [srgb(0xe8_6f_2d), srgb(0xf5_ad_3d), srgb(0xec_df_6b), srgb(0xb4_f0_b0)]

// Zero has a red of its own, so that a crawl can't be taken for a stop. The table's other speeds
// are spread evenly by their order, so that one huge speed can't make the rest look alike.
pub fn speed_color(speed: Speed, speeds: Table) -> Rgb {
  (rank, count) = (speeds.rank_of(speed), speeds.levels.size)
  if rank == 0 { return stopped }
  share = if count == 1 { 1.0 } else { F64(rank - 1) / F64(count - 1) }
  position = share * F64(ramp.size - 1)
  stop = position.floor().to_int_clamped(0, ramp.size - 2)
  ramp[stop].mix(ramp[stop + 1], F32(position - F64(stop)))
}

// Gray diagonal lines, which share no color with any speed.
pub fn fenced_off(pixel: Vec2) -> Rgb {
  from_line = abs(modulo(pixel.x + pixel.y, 12) - 6)
  hatch_lines.mix(hatch_ground, smoothstep(0.2, 1.8, from_line))
}

// The color of zero speed, with dots to say why.
pub fn unseen(pixel: Vec2) -> Rgb {
  from_dot = pixel.map(value => modulo(value, 8) - 4).length()
  unseen_dots.mix(stopped, smoothstep(0.8, 1.9, from_dot))
}
