// The space that an ad server has to fill, and what fits in it.
import ./plan { Formats, Name, Placement, Plan }

// Its formats are what it can show, best first.
pub data Slot { placement: Name? = none, formats: Formats? = none }

pub spec fn runs_in(plan: Plan, placement: Name?) -> Bool {
  placements = plan.placements else return true
  any listed in placements { placement == listed.name }
}

spec fn comes_in(plan: Plan, ad: Name, format: Name) -> Bool {
  plan.formats is some(by_ad) and by_ad.get(ad) is some(formats) and formats.has(format)
}

pub spec fn can_show(slot: Slot, plan: Plan, ad: Name) -> Bool {
  wanted = slot.formats else return true
  plan.formats is none or any format in wanted { comes_in(plan, ad, format) }
}

// It's the first of the slot's formats that the ad has, or none if the slot or the plan gives none.
pub spec fn is_best_format(format: Name?, slot: Slot, plan: Plan, ad: Name) -> Bool {
  wanted = slot.formats else return format is none
  if plan.formats is none { return format is none }
  any rank in 0..wanted.size {
    format == wanted[rank]
      and comes_in(plan, ad, wanted[rank])
      and every better in 0..rank { not comes_in(plan, ad, wanted[better]) }
  }
}

// Returns whether the campaign runs in this slot's placement, and has an ad that fits it.
pub fn Slot.suits(self, plan: Plan) -> Bool {
  claim result == (runs_in(plan, @placement) and any ad in plan.ads { can_show(self, plan, ad) })

  (plan.placements is none or @listed_in(plan) is not none) and plan.ads.any(ad => @fits(plan, ad))
}

// Returns the plan's entry for this slot's placement.
pub fn Slot.listed_in(self, plan: Plan) -> Placement? {
  placements = try plan.placements
  placements.first_where(listed => @placement == listed.name)
}

pub fn Slot.fits(self, plan: Plan, ad: Name) -> Bool {
  claim result == can_show(self, plan, ad)

  @formats is none or plan.formats is none or @format_for(plan, ad) is not none
}

// Returns the first of this slot's formats that the ad has.
pub fn Slot.format_for(self, plan: Plan, ad: Name) -> Name? {
  claim if can_show(self, plan, ad) {
    is_best_format(result, self, plan, ad)
  } else {
    result is none
  }

  wanted = try @formats
  by_ad = try plan.formats
  offered = try by_ad.get(ad)
  wanted.first_where(format => offered.has(format))
}
