// The drawings that the player has made, and that no try's row has yet. They're noted at each
// stroke, so nothing that replaces the chart can lose one.
import ../rules/plan { Plan }

// The one that was drawn on last comes last.
pub type Undropped { plans: List<Plan> = [] }

pub fn Undropped.new() -> Undropped { Undropped {} }

pub fn Undropped.note_stroke(edit self, before: Plan, after: Plan) {
  claim @plans.has(after)
  claim every plan in old @plans { plan == before or @plans.has(plan) }

  @plans.retain(plan => plan != before and plan != after)
  @plans.push(after)
}

pub fn Undropped.forget(edit self, played: Plan) {
  claim every plan in old @plans { @plans.has(plan) == (plan != played) }

  @plans.retain(plan => plan != played)
}

// Asking again with each answer goes round them all, from the newest back.
pub fn Undropped.other_than(self, shown: Plan) -> Plan? {
  claim match result {
    some(other) => @plans.has(other) and other != shown
    none => every plan in @plans { plan == shown }
  }

  older = @plans[..@plans.find(shown) else 0]
  if older.is_empty() { @plans.last_where(plan => plan != shown) } else { older.last() }
}
