// The space that an ad server has to fill, and what fits in it.
import ./plan { Name, Placement, Plan }

pub data Slot { placement: Name? = none }

pub spec fn runs_in(plan: Plan, placement: Name?) -> Bool {
  placements = plan.placements else return true
  any listed in placements { placement == listed.name }
}

// Returns whether the campaign could fill this slot, if no limit stopped it.
pub fn Slot.suits(self, plan: Plan) -> Bool {
  claim result == runs_in(plan, @placement)

  plan.placements is none or @listed_in(plan) is not none
}

// Returns the plan's entry for this slot's placement.
pub fn Slot.listed_in(self, plan: Plan) -> Placement? {
  placements = try plan.placements
  placements.first_where(listed => @placement == listed.name)
}
