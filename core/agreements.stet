// How much stock the seller has agreed to lose in one change.

import ./matrix { VariantId }

// The seller's word that up to this many units of `variant` may be written off.
pub data Agreement { variant: VariantId, units: Int }

pub spec fn may_write_off(units: Int, id: VariantId, agreements: [Agreement]) -> Bool {
  units == 0 or any word in agreements { word.variant == id and units <= word.units }
}
