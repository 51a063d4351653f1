// Tests a plan against one of the rains: what's ready, what's short and why, and what can stand in.
import ./batch { Resource }
import ./options { options_for }
import ./plan { Plan, plantable }
import ./season { Rain }
import ./species { Species }
import ./substitutes { Balance }

pub type Cause = too_late | lack_of(Resource)

pub data Substitute { species: Species, seedlings: Int }

// `lent` is how many of its spare seedlings stand in for other species.
pub data Line { balance: Balance, cause: Cause?, substitutes: List<Substitute>, lent: Int }

spec fn lacking(line: Line) -> Int { max(0, line.balance.species.target - line.balance.ready) }

spec fn borrowed(line: Line) -> Int { line.substitutes.sum(it => it.seedlings) }

pub fn Line.own(self) -> Int {
  claim result == @balance.species.target - lacking(self)

  min(@balance.ready, @balance.species.target)
}

pub fn Line.substituted(self) -> Int {
  claim result == borrowed(self)

  @substitutes.sum(substitute => substitute.seedlings)
}

pub fn Line.missing(self) -> Int {
  claim result == lacking(self) - borrowed(self)

  @balance.short() - @substituted()
}

pub data Outlook { key rain: Rain, lines: List<Line> }

pub fn Outlook.of(plan: Plan, all_species: [Species], rain: Rain) -> Outlook {
  // Each species has a line, with all that can be planted of it and no more.
  claim result.rain == rain and result.lines.map(line => line.balance.species) == all_species
  claim every line in result.lines {
    line.balance.ready == plantable(
      plan.locked + plan.proposed,
      line.balance.species.id,
      plan.season.rains.week(rain),
    )
  }

  // The page lists the lines that have a cause, so none that's short may lack one.
  claim every line in result.lines { (line.cause is not none) == (lacking(line) > 0) }

  balances = all_species.map(species => Balance { species, ready: plan.ready(species.id, rain) })
  transfers = substitutes.share_out(balances)

  var lines = List<Line>()
  for at, balance in balances {
    received = transfers.filter(transfer => transfer.taker == at)
    lines.push(Line {
      balance,
      cause: if balance.short() > 0 {
        cause_of_shortfall(plan, balance.species, rain)
      } else {
        none
      },
      substitutes: received.map(it => Substitute {
        species: balances[it.giver].species,
        seedlings: it.seedlings,
      }),
      lent: substitutes.given(transfers, at),
    })
  }

  Outlook { rain, lines }
}

// The last week to sow asks least of the nursery, so whatever is tightest for it gets the blame.
fn cause_of_shortfall(plan: Plan, species: Species, rain: Rain) -> Cause {
  week =
    options_for(plan, species).last_where(it => it.serves.has(rain))?.week else return :too_late
  by_water = plan.room_in(:water, species, week, :late)
  by_beds = plan.room_in(:beds, species, week, :late)
  :lack_of(if by_water < by_beds { :water } else { :beds })
}

pub fn Outlook.target(self) -> Int { @lines.sum(line => line.balance.species.target) }

pub fn Outlook.own(self) -> Int {
  // A surplus of one species doesn't hide a shortfall in another.
  claim result == @lines.sum(line => min(line.balance.ready, line.balance.species.target))

  @lines.sum(line => line.own())
}

pub fn Outlook.short(self) -> Int {
  claim result == @lines.sum(lacking)

  // She's told that every target is met only if each one is.
  claim (result == 0) == every line in @lines { line.balance.ready >= line.balance.species.target }

  @target() - @own()
}

pub fn Outlook.substituted(self) -> Int {
  claim result == @lines.sum(borrowed)

  @lines.sum(line => line.substituted())
}

pub fn Outlook.missing(self) -> Int {
  claim result == @lines.sum(lacking) - @lines.sum(borrowed)

  @short() - @substituted()
}

pub fn most_missing(outlooks: [Outlook]) -> Int {
  claim every it in outlooks { it.missing() <= result }
  claim if outlooks.is_empty() {
    result == 0
  } else {
    any it in outlooks { it.missing() == result }
  }

  outlooks.map(it => it.missing()).max() else 0
}
