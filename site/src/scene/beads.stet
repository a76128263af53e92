// The beads are gray when they're loose, blue when they're magnetized, and gold when they bear
// weight.
import gpu
import graphics { RenderPass }
import shading { Quad, Rgb, Vec2, Vec3, rgb, saturate, sqrt, vec2, vec3, white }
import ../game/still { Shade, Still, shade_of, top_level }
import ../physics/rig { Rig, center_of }
import ../rules/bath { Bath, BeadId, bead_count }
import ../rules/columns { bears_weight, find_bearing }
import ./paint { brush_at, circle, magnet_blue, weight_gold }

// `magnetism` and `strain` run from 0 to 1.
pub data Look { at: Vec2, is_bearing: Bool, magnetism: F32, strain: F32 }

// There's one look for each bead, in that bead's place, and it's marked if that bead bears weight.
pub spec fn are_looks_of(shown: [Look], bath: Bath) -> Bool {
  shown.size == bead_count and every at, bead in bath.beads {
    identical(shown[at].at, center_of(bead).to_f32())
      and shown[at].is_bearing == bears_weight(bath, at)
  }
}

pub fn looks(rig: Rig) -> List<Look> {
  claim are_looks_of(result, rig.bath)

  shaded(rig.bath, id => shade_of(rig.motions[id]))
}

// The still gives only the shades. What bears weight goes by where the beads are drawn, since a
// column can part between two moments.
pub fn looks_in(bath: Bath, taken: Still) -> List<Look> {
  claim are_looks_of(result, bath)

  shaded(bath, id => taken.shade(id))
}

fn shaded(bath: Bath, shade_for: fn(BeadId) -> Shade) -> List<Look> {
  bearing = find_bearing(bath)
  List.filled_by(bead_count, at => {
    bead = bath.beads[at]
    shade = shade_for(bead.id)
    Look {
      at: center_of(bead).to_f32(),
      is_bearing: bearing[at],
      magnetism: F32(shade.magnetism) / F32(top_level),
      strain: F32(shade.strain) / F32(top_level),
    }
  })
}

pub fn draw(edit pass: RenderPass, beads: [Look]) {
  claim RenderPass.draw_quads.calls.size == 1
  claim before RenderPass.draw_quads<Look>(_, items) { identical(items.items(), beads) }

  pass.draw_quads(
    gpu.Buffer.of(beads),
    :alpha,
    bead => Quad.square(bead.at, 0.7),
    (pixel, bead) => {
      brush = brush_at(pixel)
      bead.color((brush.at - bead.at) / 0.52)
        .with_alpha(brush.coverage(circle(brush.at, bead.at, 0.52)))
    },
  )
}

// `offset` is measured from the bead's center, in radii.
fn Look.color(self, offset: Vec2) -> Rgb {
  normal = Vec3.of(offset, sqrt(max(1 - offset.length_squared(), 0)))
  facing = saturate(normal.dot(vec3(-0.42, 0.6, 0.68)))
  shine = white * (facing.powi(18) * 0.7)
  if @is_bearing {
    heat = weight_gold * (0.6 + 1.6 * @strain) + rgb(1, 0.9, 0.6) * (@strain * @strain * 1.2)
    return heat * (0.25 + 0.45 * normal.z + 0.3 * facing) + shine
  }

  iron = rgb(0.3, 0.33, 0.36).mix(magnet_blue * 0.8, @magnetism)
  iron * (0.16 + 0.8 * facing + 0.4 * saturate(-offset.y - 0.4)) + shine
}
