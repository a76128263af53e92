// A broken cup. Its pieces and its tea fly about inside the jar, and go back together for the next
// try. Places are measured from the middle of the platform's underside.
import gpu
import graphics { RenderPass }
import shading { Quad, Vec2, direction, noise, random, rgb, sin, sqrt, vec2 }
import ../game/cups { Cup }
import ../physics/solver { tick_seconds }
import ./china { tea }
import ./paint { brush_at, bump, circle, paint_area }
import ./platform { cup_foot, jar, jar_floor }

const seconds = F32(tick_seconds)
const golden_angle: F32 = 2.4
const drop_count = 110

// A shard is the part of the cup that's nearer to its `home` than to any other shard's.
data Piece { home: Vec2, at: Vec2, velocity: Vec2, radius: F32, angle: F32 = 0, spin: F32 = 0 }

pub type Wreck { cup: Cup, shards: List<Piece>, drops: List<Piece>, puddle: F32 = 0, age: F32 = 0 }

fn shard_home(number: Int, count: Int) -> Vec2 {
  spiral = direction(F32(number) * golden_angle + 0.4) * sqrt((F32(number) + 0.5) / F32(count))
  cup_foot + vec2(0.4, 5) + spiral * vec2(5.8, 4)
}

pub fn Wreck.new(cup: Cup, shard_count: Size) -> Wreck {
  shards = List.filled_by(shard_count, k => {
    home = shard_home(k, shard_count)
    velocity = (home - cup_foot) * vec2(2.2, 1.2) * (0.6 + random(k))
    Piece {
      home,
      at: home,
      velocity,
      radius: 4.6 / sqrt(F32(shard_count)),
      spin: -velocity.x * (0.1 + 0.5 * random(k + 50)),
    }
  })

  drops = List.filled_by(drop_count, k => {
    home = shard_home(k, drop_count)
    velocity = (home - cup_foot) * (0.3 + 2.2 * random(k + 100))
    Piece { home, at: home, velocity, radius: 0.15 + 0.4 * random(k + 300).powi(2) }
  })

  Wreck { cup, shards, drops }
}

pub fn Wreck.tumble(edit self) {
  @age += seconds
  for edit shard in @shards {
    shard.fly()

    // Shards from high in the cup land last, and so lie on top of the heap.
    heap = jar_floor + (shard.home.y - cup_foot.y) * 0.2
    shard.bounce(heap + shard.radius * 0.7 - shard.at.y, vec2(0, -1))
  }

  for edit drop in @drops { drop.fly() }
  @drops.retain(drop => drop.at.y > jar_floor + 1.4)
  @puddle = 1.5 * (1 - F32(@drops.size) / F32(drop_count))
}

fn Piece.fly(edit self) {
  @velocity.y -= 17 * seconds
  @at += @velocity * seconds
  @angle += @spin * seconds

  outward = vec2(jar(@at + vec2(0.1, 0)) - jar(@at), jar(@at + vec2(0, 0.1)) - jar(@at))
  @bounce(jar(@at) + @radius * 1.7, outward.normalize_or_zero())
}

fn Piece.bounce(edit self, overlap: F32, outward: Vec2) {
  if overlap <= 0 { return }
  @at -= outward * overlap
  @velocity = (@velocity - outward * (1.4 * max(@velocity.dot(outward), 0))) * 0.85
  @spin *= 0.7
}

// Returns true once the cup is whole.
pub fn Wreck.mend(edit self) -> Bool {
  for edit shard in @shards {
    (shard.at, shard.angle) = (shard.at.mix(shard.home, 0.11), shard.angle * 0.87)
  }

  @drops.clear()
  @puddle *= 0.88
  @shards.all(shard => (shard.at - shard.home).length() < 0.06)
}

pub fn Wreck.draw(self, edit pass: RenderPass, origin: Vec2) {
  @draw_shards(edit pass, origin)
  pass.draw_quads(
    gpu.Buffer.of(@drops),
    :alpha,
    drop => Quad.square(origin + drop.at, 0.8),
    (pixel, drop) => {
      brush = brush_at(pixel)
      (tea * (1.7 - drop.radius * 2)).with_alpha(
        brush.coverage(circle(brush.at - origin, drop.at, drop.radius))
      )
    },
  )

  (puddle, age) = (@puddle, @age)
  paint_area(edit pass, origin + vec2(-12, 2), origin + vec2(12, 6), (edit brush) => {
    at = brush.at - origin
    above = at.y - jar_floor - puddle * (1 + 0.2 * sin(at.x * 0.5) * sin(age * 5) / (1 + age))
    brush.fill(max(jar(at), above), tea * (0.7 + bump(above, 0, 0.25)), opacity: 0.8)
  })
}

fn Wreck.draw_shards(self, edit pass: RenderPass, origin: Vec2) {
  (cup, shards) = (@cup, gpu.Buffer.of(@shards))
  pass.draw_quads(
    shards,
    :premultiplied,
    shard => Quad.square(origin + shard.at, shard.radius * 2.5 + 2),
    (pixel, shard) => {
      var brush = brush_at(pixel)
      place = (brush.at - origin - shard.at).rotate(direction(-shard.angle)) + shard.home
      crack = max(
        distance_past_crack(place, shard, shards.items()),
        max(jar(brush.at - origin), origin.y + 2 - brush.at.y),
      )
      if crack > brush.pixel_size { return none }
      brush.at = place - cup_foot
      china.paint_cup(edit brush, cup, false)
      raw_edge = rgb(0.6, 0.54, 0.45).opaque() * brush.color.a
      brush.color.mix(raw_edge, bump(crack, 0, 0.16)) * brush.coverage(crack)
    },
  )
}

fn distance_past_crack(place: Vec2, shard: Piece, shards: [Piece]) -> F32 {
  jagged = place + (noise(place * 1.3) - 0.5) * 0.5
  var farthest: F32 = -9
  for other in shards {
    toward = other.home - shard.home
    if toward.length() > 0.01 {
      farthest = max(farthest, (jagged - shard.home - toward / 2).dot(toward) / toward.length())
    }
  }

  farthest
}
