// The solver deals in fractions, and will use a week's water or beds to the last drop. Rounding up
// its answer then overfills that week. A margin pays it a little to leave room for the rounding.
import ./batch { Resource }
import ./species { Species, one_litre }

// Up to `hundredths` of a resource should be left in each week, for this `gain` on each hundredth.
pub data Margin { resource: Resource, hundredths: Int, gain: F64, needs_cistern: Bool }

// What the solver gains by leaving room for the species that needs most. Each is far above the cost
// of sowing a week off, and far below a seedling's worth, so a margin moves sowings and gives up
// none. Nothing else singles out these figures, but others would pick other plans among equals.
const gain_for_a_seedling = 0.005
const gain_for_a_seedling_and_row = 0.002

// For a plan that has spent its cistern on sowing at the best time, so that no other week has the
// water to make up what rounding loses. That's only about water, in the weeks that have a cistern.
// It leaves a litre more, since each Monday's level is rounded down to one.
pub fn for_cistern(all_species: [Species]) -> List<Margin> {
  for_a_seedling = all_species.map(it => (it.bags_for(1) + 1) * it.water.units)
  hundredths = all_species.sum(it => room_to_round(it, :water)) + one_litre.units
  gain = gain_for_a_seedling / F64(for_a_seedling.max() else return [])
  [Margin { resource: :water, hundredths, gain, needs_cistern: true }]
}

// For extra substitutes. Of two species that would cover as many, one may only just fit, and then
// lose a few to rounding. The water or the beds of any week can be what's tight for it.
pub fn for_substitutes(givers: [Species]) -> List<Margin> {
  Resource.all.filter_map(resource => {
    amounts = givers.map(it => room_to_round(it, resource))
    gain = gain_for_a_seedling_and_row / F64(try amounts.max())
    Margin { resource, hundredths: amounts.sum(), gain, needs_cistern: false }
  })
}

// Rounding a batch up takes no more than the bags for one seedling, and a row.
fn room_to_round(species: Species, resource: Resource) -> Int {
  (species.bags_for(1) + species.bags_to_a_row) * resource.per_bag(species.usual_bag())
}
