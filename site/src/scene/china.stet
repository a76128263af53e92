// The teacups. Each is painted with the middle of its foot at the origin.
import shading { Rgb, Vec2, abs, cos, modulo, noise, rgb, saturate, sin, smoothstep, vec2, white }
import ../game/cups { Cup }
import ./paint { Brush, block, bump, circle }

pub const rim_height: F32 = 8.4
pub const rim_radius: F32 = 5.8
pub const tea = rgb(0.42, 0.12, 0.015)

const porcelain = rgb(0.9, 0.86, 0.78)
const cobalt = rgb(0.015, 0.06, 0.42)
const gilt = rgb(1, 0.6, 0.13)

table glaze(cup: Cup) -> Rgb {
  :celadon  => rgb(0.3, 0.62, 0.45)
  :imperial => rgb(0.55, 0.02, 0.025)
  :kintsugi => rgb(0.035, 0.06, 0.15)
  else      => porcelain
}

table trim(cup: Cup) -> Rgb {
  :canteen => rgb(0.02, 0.26, 0.13)
  :willow  => cobalt
  :celadon => rgb(0.3, 0.16, 0.07)
  else     => gilt
}

// A bowl is round at 2, and gets squarer from there.
table squareness(cup: Cup) -> F32 {
  :canteen  => 3.8
  :rosebud  => 2.1
  :celadon  => 1.7
  :kintsugi => 3
  else      => 2.5
}

// The distance from the edge of the bowl, below its rim.
fn bowl(cup: Cup, at: Vec2) -> F32 {
  power = squareness(cup)
  (across, down) = (abs(at.x) / rim_radius + 0.001, max(rim_height - at.y, 0.01) / 8)
  ((across.pow(power) + down.pow(power)).pow(1 / power) - 1) * 6.5
}

fn oval(at: Vec2, center: Vec2, radii: Vec2) -> F32 {
  scaled = (at - center) / radii
  (scaled.length() - 1) * max(scaled.length(), 0.5) / max((scaled / radii).length(), 0.01)
}

pub fn paint_cup(edit brush: Brush, cup: Cup, is_full: Bool) {
  at = brush.at
  ear = oval(at - vec2(at.y * 0.25, 0), vec2(4.4, 4.9), vec2(2.2, 2.2))
  brush.fill(max(abs(ear) - 0.42, 3.5 - at.x), glaze(cup) * (0.3 + 0.5 * bump(ear, 0.1, 0.3)))
  brush.fill(block(at, vec2(-2.6, 0), vec2(2.6, 1.6), 0.3), trim(cup) * (0.5 - 0.1 * at.x))

  // The pattern crowds together toward the sides, as it does on anything round.
  edge = bowl(cup, at)
  around = at.x * (1 + 0.009 * at.x * at.x)
  light = (0.3 + 0.65 * bump(at.x, -1.6, 5.5)) * (0.5 + 0.5 * smoothstep(0, 5, at.y))
    * (0.8 + 0.2 * smoothstep(0, -1, edge))
  gleam = white * (0.4 * bump(edge, -1.3, 0.3) * smoothstep(-2, -4, at.x) * bump(at.y, 5.5, 2.2))
  brush.fill(
    max(edge, at.y - rim_height),
    decorated(cup, vec2(around, at.y + 1 - 0.03 * at.x * at.x), brush.pixel_size) * light + gleam,
  )

  mouth = oval(at, vec2(0, rim_height), vec2(rim_radius - 0.1, 1.1))
  brush.fill(mouth, porcelain * (0.5 + 0.04 * at.x))
  if is_full {
    brush.fill(
      max(mouth, oval(at, vec2(0, rim_height - 0.45), vec2(5.1, 0.95))),
      tea * (0.5 + 0.6 * bump(at.x, 1.5, 2)),
    )
  }

  brush.fill(abs(mouth) - 0.13, trim(cup))
}

fn decorated(cup: Cup, at: Vec2, pixel_size: F32) -> Rgb {
  var brush = Brush { at, pixel_size, color: glaze(cup).opaque() }
  match cup {
    :canteen => brush.fill(min(abs(at.y - 6.9) - 0.45, abs(at.y - 5.9) - 0.12), trim(cup))
    :willow => paint_waves(edit brush)
    :rosebud => paint_roses(edit brush)
    :celadon => paint_petals(edit brush)
    :imperial => paint_lattice(edit brush)
    :kintsugi => paint_seams(edit brush)
  }

  brush.color.rgb()
}

fn paint_waves(edit brush: Brush) {
  at = brush.at
  for row in 0..5 {
    crest = circle(vec2(modulo(at.x + F32(row) * 1.7, 3.4), at.y), vec2(1.7, 4.6 - F32(row)), 1.7)
    brush.fill(crest, cobalt.mix(porcelain, smoothstep(-0.4, 0.4, sin(crest * 10))))
  }

  brush.fill(abs(at.y - 7.4) - 0.16, cobalt)
}

fn paint_roses(edit brush: Brush) {
  at = vec2(modulo(brush.at.x + 2.4, 4.8) - 2.4, brush.at.y - 4.9)
  swirl = sin(at.y.atan2(at.x + 0.001) * 3 + at.length() * 9)
  brush.fill(
    oval(vec2(abs(at.x), at.y + abs(at.x) * 0.4), vec2(1.4, 0), vec2(0.9, 0.42)),
    rgb(0.08, 0.3, 0.08),
  )
  brush.fill(
    at.length() - 1.15 - 0.07 * swirl,
    rgb(0.65, 0.03, 0.12).mix(rgb(1, 0.35, 0.45), saturate(swirl + 0.4)),
  )
  brush.fill(7.6 - abs(cos(brush.at.x * 2.6)) * 0.5 - brush.at.y, rgb(0.95, 0.4, 0.48))
}

fn paint_petals(edit brush: Brush) {
  petal = brush.at.y - 7.3 + 1.3 * abs(modulo(brush.at.x, 2.4) - 1.2).powi(2)
  seam = max(abs(modulo(brush.at.x + 1.2, 2.4) - 1.2), petal)
  brush.fill(petal, rgb(0.5, 0.8, 0.62), opacity: smoothstep(-5, 0, petal))
  brush.fill(min(abs(petal), seam) - 0.08, rgb(0.12, 0.36, 0.26))
}

fn paint_lattice(edit brush: Brush) {
  at = brush.at
  diamond = abs(modulo(at.x, 2) - 1) + abs(modulo(at.y, 2) - 1)
  medal = circle(at, vec2(0, 4.6), 1.8)
  brush.fill(min(max(abs(diamond - 1) - 0.07, at.y - 7), abs(at.y - 7.2) - 0.22), gilt)
  brush.fill(medal, porcelain)
  brush.fill(min(abs(medal) - 0.15, medal + 0.85 + 0.3 * cos(at.x.atan2(at.y - 4.601) * 8)), gilt)
}

fn paint_seams(edit brush: Brush) {
  at = brush.at + (noise(brush.at * 0.9) - 0.5) * 1.1
  main = at.x + 2.5 - at.y * 0.45
  branches = min(max(abs(at.y - 4.5 + at.x * 0.4), -main), max(abs(at.y - 2 + at.x * 0.9), main))
  brush.fill(min(abs(main), min(branches, max(abs(at.x - 4.2), 3 - at.y))) - 0.13, gilt * 1.3)
}

pub fn paint_saucer(edit brush: Brush, cup: Cup) {
  at = brush.at
  brush.fill(
    max(oval(at, vec2(0, 0.6), vec2(8.2, 1.8)), at.y - 0.5),
    glaze(cup) * (0.25 + 0.3 * bump(at.x, -2, 6)),
  )
  top = oval(at, vec2(0, 0.5), vec2(8.3, 0.9))
  brush.fill(top, glaze(cup) * (0.85 - 0.5 * bump(at.x, 1.5, 4)))
  brush.fill(abs(top) - 0.1, trim(cup))
}
