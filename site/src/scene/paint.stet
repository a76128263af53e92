// What the scene's shaders share. They all work in the bath's own units, which are bead diameters
// from its bottom left corner, with y running up.
import gpu
import graphics { RenderPass }
import shading {
  Quad, Rgb, Rgba, Vec2, abs, exp, rgb, saturate, smoothstep, transparent, vec2, white,
}

pub const brass = rgb(0.78, 0.47, 0.14)
pub const copper = rgb(0.72, 0.21, 0.08)
pub const steel = rgb(0.26, 0.3, 0.35)
pub const lamplight = rgb(1, 0.8, 0.58)

// Blue always means the magnet, gold means weight, and red means harm.
pub const magnet_blue = rgb(0.08, 0.62, 1)
pub const weight_gold = rgb(1, 0.48, 0.07)
pub const harm_red = rgb(0.8, 0.05, 0.035)

// Paints one pixel in layers, from back to front. A shape is given as the pixel's distance from its
// edge, which is negative inside it.
pub data Brush { at: Vec2, pixel_size: F32, color: Rgba = transparent }

pub fn Brush.coverage(self, distance: F32) -> F32 { saturate(0.5 - distance / @pixel_size) }

pub fn Brush.fill(edit self, distance: F32, color: Rgb, opacity: F32 = 1) {
  @color = @color.mix(color.opaque(), @coverage(distance) * opacity)
}

// Adds light, and hides nothing.
pub fn Brush.glow(edit self, light: Rgb) { @color += light.with_alpha(0) }

// Runs a painter for each pixel of a rectangle.
pub inline fn paint_area(
  edit pass: RenderPass,
  low: Vec2,
  high: Vec2,
  painter: pure fn(edit Brush),
) {
  pass.draw_quads(
    gpu.Buffer.of([Quad.rectangle((low + high) / 2, high - low, 0)]),
    :premultiplied,
    quad => quad,
    (pixel, _) => {
      var brush = brush_at(pixel)
      painter(edit brush)
      brush.color
    },
  )
}

pub inline fn brush_at(pixel: graphics.Fragment) -> Brush {
  Brush { at: pixel.position_2d(), pixel_size: max(pixel.width_of(p => p.position_2d().x), 0.001) }
}

// ## Shapes

pub fn circle(at: Vec2, center: Vec2, radius: F32) -> F32 { (at - center).length() - radius }

pub fn block(at: Vec2, low: Vec2, high: Vec2, rounding: F32) -> F32 {
  beyond = (at - (low + high) / 2).abs() - (high - low) / 2 + rounding
  beyond.max(Vec2.zero()).length() + min(max(beyond.x, beyond.y), 0) - rounding
}

pub fn stroke(at: Vec2, from: Vec2, to: Vec2, radius: F32) -> F32 {
  along = saturate((at - from).dot(to - from) / max((to - from).length_squared(), 0.0001))
  circle(at, from.mix(to, along), radius)
}

// Folds the right half of the scene onto the left, for parts that come in pairs.
pub fn mirrored(at: Vec2) -> Vec2 { vec2(28 - abs(at.x - 28), at.y) }

// ## Light

// A soft bump that's 1 at the center, and has mostly gone a width away.
pub fn bump(x: F32, center: F32, width: F32) -> F32 { exp(-((x - center) / width).powi(2)) }

// A polished rod, where `across` runs from -1 on its shaded side to 1 on its lit one.
pub fn polished(metal: Rgb, across: F32) -> Rgb {
  metal * (0.14 + 0.6 * smoothstep(-0.9, 0.7, across) + 0.15 * bump(across, -0.85, 0.2))
    + metal.mix(white, 0.35) * (0.6 * bump(across, 0.5, 0.18))
}
