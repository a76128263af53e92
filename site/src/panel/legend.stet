// What the beads' colors mean.

pub view Legend() {
  <div class="legend muted">
    <span><i class="loose"></i>"loose"</span>
    <span><i class="magnet"></i>"magnetized"</span>
    <span><i class="weight"></i>"bearing weight"</span>
    <span>"Drag through the bath to snap the columns."</span>
  </div>
}
