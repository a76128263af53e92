// What the beads' colors mean. It lies over the scene, where the panel can't push it out of sight.

pub view Legend() {
  <div class="legend">
    <span><i class="loose"></i>"loose"</span>
    <span><i class="magnet"></i>"magnetized"</span>
    <span><i class="weight"></i>"bearing weight"</span>
  </div>
}
