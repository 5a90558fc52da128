// The space that an ad server has to fill, and what fits in it.
import ./plan { Name, Plan }

pub data Slot { placement: Name? = none }

pub spec fn runs_in(plan: Plan, placement: Name?) -> Bool {
  placements = plan.placements else return true
  any listed in placements { placement == listed.name }
}

// Returns whether the campaign could fill this slot, if no limit stopped it.
pub fn Slot.suits(self, plan: Plan) -> Bool {
  claim result == runs_in(plan, @placement)

  placements = plan.placements else return true
  placements.any(listed => @placement == listed.name)
}
