// Small things that come and go: sparks where a column snaps, bubbles, spray, and glitter for a
// catch.
import gpu
import graphics { RenderPass }
import shading { Quad, Rgb, Vec2, abs, direction, random, rgb, saturate, sin, vec2 }
import ../game/bench { Bench }
import ../game/snaps { SnapFinder }
import ../game/still { Still }
import ../physics/iron { Vec }
import ../physics/oil
import ../physics/rig { in_diameters }
import ../physics/solver { tick_seconds }
import ./paint { Brush, brush_at, bump }

const seconds = F32(tick_seconds)
const surface = F32(oil.depth)
const oil_green = rgb(0.12, 0.5, 0.45)

pub type Kind = spark | bubble | spray | glitter

// `life` runs down from 1 to 0.
pub data Mote { kind: Kind, at: Vec2, velocity: Vec2, size: F32, life: F32 = 1 }

pub type Motes { pub readonly all: List<Mote> = [], snap_finder: SnapFinder, rolls: Int = 0 }

pub fn Motes.new() -> Motes { Motes { snap_finder: SnapFinder() } }

fn Motes.roll(edit self) -> F32 {
  @rolls += 1
  random(@rolls)
}

fn Motes.add(edit self, kind: Kind, at: Vec2, velocity: Vec2, size: F32) {
  vigor = 0.4 + @roll()
  @all.push(Mote { kind, at, velocity: velocity * vigor, size: size * vigor })
}

pub fn Motes.step(edit self, bench: Bench) {
  snaps = @snap_finder.step(bench.rig, bench.strength() > 0)
  @advance(snaps, bench.rig.platform(), bench.rig.speed)
  if bench.fresh_verdict() is some(:caught) {
    for k in 0..40 {
      outward = direction(F32(k) * 0.08)
      @add(:glitter, vec2(28, F32(bench.rig.platform()) + 9) + outward * 10, outward * 22, 1.3)
    }
  }
}

// The same, for a tick that's being replayed.
pub fn Motes.step_into(edit self, taken: Still) {
  @advance(taken.snaps, in_diameters(taken.platform), taken.speed)
}

fn Motes.advance(edit self, snaps: [Vec], platform: F64, speed: F64) {
  for edit mote in @all { mote.drift() }
  @all.retain(mote => mote.life > 0)
  for at in snaps { @add(:spark, at.to_f32(), Vec2.zero(), 2) }
  @add_wake(F32(platform), F32(-speed))
}

// The platform throws up spray as it goes in, and sheds the air in its holes as it sinks.
fn Motes.add_wake(edit self, height: F32, speed: F32) {
  if height > surface or speed < 1 { return }
  for _ in 0..14 {
    at = vec2(1 + 54 * @roll(), height + 1.6)
    if at.y > surface + 0.6 {
      @add(:spray, at, vec2((at.x - 28) * 0.1, speed * 1.2), 0.22)
    } else if @roll() < speed * 0.007 {
      @add(:bubble, at, vec2(0, 3), 0.26)
    }
  }
}

fn Mote.drift(edit self) {
  @at += @velocity * seconds
  match @kind {
    :spark => @life -= 4 * seconds
    :glitter => (@life, @velocity) = (@life - 0.5 * seconds, @velocity * 0.96)
    :bubble => {
      @velocity.x = sin(@at.y * 2 + @size * 90) * 0.7
      if @at.y > surface { @life = 0 }
    }
    :spray => {
      @velocity.y -= 16 * seconds
      if @at.y < surface { @life = 0 }
    }
  }
}

pub fn Motes.draw(self, edit pass: RenderPass) {
  pass.draw_quads(
    gpu.Buffer.of(@all),
    :premultiplied,
    mote => Quad.square(mote.at, mote.size + 0.3),
    (pixel, mote) => {
      var brush = brush_at(pixel)
      brush.at -= mote.at
      mote.paint(edit brush)
      brush.color
    },
  )
}

fn Mote.paint(self, edit brush: Brush) {
  edge = brush.at.length() - @size
  match @kind {
    :spark => brush.glow(@twinkle(brush.at, rgb(0.8, 0.9, 1)))
    :glitter => brush.glow(@twinkle(brush.at, rgb(0.5, 1, 0.6)))
    :bubble => brush.fill(edge, oil_green, opacity: 0.1 + 0.6 * bump(edge, 0, 0.1))
    :spray => brush.fill(edge, oil_green, opacity: 0.85)
  }
}

// A star with four points.
fn Mote.twinkle(self, offset: Vec2, color: Rgb) -> Rgb {
  at = offset.abs() / @size
  color * (5 * @life * saturate(1 - at.length() - 14 * at.x * at.y).powi(2))
}
