// Tests a plan against one of the rains: what's ready, what's short and why, and what can stand in.
import ./batch { Resource }
import ./options { options_for }
import ./plan { Plan }
import ./season { Rain }
import ./species { Species }
import ./substitutes { Balance }

pub type Cause = too_late | lack_of(Resource)

pub data Substitute { species: Species, seedlings: Int }

// `lent` is how many of its spare seedlings stand in for other species.
pub data Line { balance: Balance, cause: Cause?, substitutes: List<Substitute>, lent: Int }

pub fn Line.own(self) -> Int { min(@balance.ready, @balance.species.target) }

pub fn Line.substituted(self) -> Int { @substitutes.sum(substitute => substitute.seedlings) }

pub fn Line.missing(self) -> Int { @balance.short() - @substituted() }

pub data Outlook { key rain: Rain, lines: List<Line> }

pub fn Outlook.of(plan: Plan, all_species: [Species], rain: Rain) -> Outlook {
  balances = all_species.map(species => Balance { species, ready: plan.ready(species.id, rain) })
  transfers = substitutes.share_out(balances)

  var lines = List<Line>()
  for at, balance in balances {
    received = transfers.filter(transfer => transfer.taker == at)
    lines.push(Line {
      balance,
      cause: if balance.short() > 0 {
        cause_of_shortfall(plan, balance.species, rain)
      } else {
        none
      },
      substitutes: received.map(it => Substitute {
        species: balances[it.giver].species,
        seedlings: it.seedlings,
      }),
      lent: substitutes.given(transfers, at),
    })
  }

  Outlook { rain, lines }
}

// The last week to sow asks least of the nursery, so whatever is tightest for it gets the blame.
fn cause_of_shortfall(plan: Plan, species: Species, rain: Rain) -> Cause {
  week =
    options_for(plan, species).last_where(it => it.serves.has(rain))?.week else return :too_late
  by_water = plan.room_in(:water, species, week, :late)
  by_beds = plan.room_in(:beds, species, week, :late)
  :lack_of(if by_water < by_beds { :water } else { :beds })
}

pub fn Outlook.target(self) -> Int { @lines.sum(line => line.balance.species.target) }

// A surplus of one species doesn't hide a shortfall in another.
pub fn Outlook.own(self) -> Int { @lines.sum(line => line.own()) }

pub fn Outlook.short(self) -> Int { @target() - @own() }

pub fn Outlook.substituted(self) -> Int { @lines.sum(line => line.substituted()) }

pub fn Outlook.missing(self) -> Int { @short() - @substituted() }

pub fn most_missing(outlooks: [Outlook]) -> Int { outlooks.map(it => it.missing()).max() else 0 }
