// Turns the scene's light into a picture, in which bright things glow.
import graphics { Frame, Texture }
import shading { Rgb, Vec2, black, exp, fract, smoothstep, transparent, vec2 }

const glow_height = 200
const blur_reach = 8

pub fn develop(take frame: Frame, light: Texture) {
  width = (glow_height * frame.width / frame.height).clamp(1, 1024)
  texel = vec2(1 / F32(width), 1 / F32(glow_height))
  var glow = frame.render_to_texture(
    width,
    glow_height,
    transparent,
    (edit pass) => pass.fill(pixel => highlights(light, pixel.uv, texel)),
  )
  for stride in [vec2(texel.x, 0), vec2(0, texel.y)] {
    glow = frame.render_to_texture(
      width,
      glow_height,
      transparent,
      (edit pass) => pass.fill(pixel => blurred(glow, pixel.uv, stride)),
    )
  }

  frame.render_to_screen(black, (edit pass) => pass.fill(pixel => {
    // A little grain hides the bands in dark gradients.
    grain = fract(52.98 * fract(pixel.x * 0.0671 + pixel.y * 0.00584)) * 0.04
    vignette = 1.08 - (pixel.uv - 0.5).length_squared() * 0.8 + grain
    ((light.sample(pixel.uv).rgb() + glow.sample(pixel.uv).rgb() * 0.55) * vignette).map(shoulder)
  }))
}

fn highlights(light: Texture, uv: Vec2, texel: Vec2) -> Rgb {
  var sum = black
  for corner in [vec2(-1, -1), vec2(1, -1), vec2(-1, 1), vec2(1, 1)] {
    color = light.sample(uv + corner * texel / 4).rgb()
    sum += color * smoothstep(0.8, 1.6, max(color.r, color.b))
  }

  sum / 4
}

fn blurred(light: Texture, uv: Vec2, stride: Vec2) -> Rgb {
  var sum = black, total: F32 = 0
  for k in -blur_reach..=blur_reach {
    weight = exp(-F32(k * k) / 24)
    sum += light.sample(uv + stride * F32(k)).rgb() * weight
    total += weight
  }

  sum / total
}

// Leaves ordinary colors alone, and eases the brightest toward white.
fn shoulder(amount: F32) -> F32 {
  over = max(amount - 0.6, 0)
  min(amount, 0.6) + 0.4 * over / (over + 0.4)
}
