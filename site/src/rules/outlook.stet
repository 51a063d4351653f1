// Tests a plan against one of the rains: what's ready, what's short and why, and what can stand in.
import ./batch { Resource }
import ./options { options_for }
import ./plan { Plan, plantable }
import ./season { Rain }
import ./species { Species, have_distinct_ids }
import ./substitutes { Balance, Transfer }

pub type Cause = too_late | lack_of(Resource)

pub data Substitute { species: Species, seedlings: Int }

// `lent` is how many of its spare seedlings stand in for other species.
pub data Line { balance: Balance, cause: Cause?, substitutes: List<Substitute>, lent: Int }

spec fn lacking(line: Line) -> Int { max(0, line.balance.species.target - line.balance.ready) }

spec fn borrowed(line: Line) -> Int { line.substitutes.sum(it => it.seedlings) }

spec fn has_only_accepted(line: Line, all_species: [Species]) -> Bool {
  every it in line.substitutes {
    it.seedlings > 0
      and all_species.has(it.species)
      and line.balance.species.substitutes.has(it.species.id)
  }
}

spec fn promised(lines: [Line], species_id: Int) -> Int {
  lines.sum(line => seedlings_of(line.substitutes, species_id))
}

spec fn seedlings_of(all: [Substitute], species_id: Int) -> Int {
  all.sum(it => if it.species.id == species_id { it.seedlings } else { 0 })
}

pub fn Line.own(self) -> Int {
  claim result == @balance.species.target - lacking(self)

  min(@balance.ready, @balance.species.target)
}

pub fn Line.substituted(self) -> Int {
  claim result == borrowed(self)

  @substitutes.sum(substitute => substitute.seedlings)
}

pub fn Line.missing(self) -> Int {
  claim result == lacking(self) - borrowed(self)

  @balance.short() - @substituted()
}

pub data Outlook { key rain: Rain, lines: List<Line> }

pub fn Outlook.of(plan: Plan, all_species: [Species], rain: Rain) -> Outlook {
  // Each species has a line, with all that can be planted of it and no more.
  claim result.rain == rain and result.lines.map(line => line.balance.species) == all_species
  claim every line in result.lines {
    line.balance.ready == plantable(
      plan.locked + plan.proposed,
      line.balance.species.id,
      plan.season.rains.week(rain),
    )
  }

  // The page lists the lines that have a cause, so none that's short may lack one.
  claim every line in result.lines { (line.cause is not none) == (lacking(line) > 0) }

  // A substitute is one of the nursery's species, and one that the manager accepted for this line.
  claim every line in result.lines { has_only_accepted(line, all_species) }

  // A line borrows no more than it lacks, and lends only what's beyond its own target.
  claim every line in result.lines { 0 <= borrowed(line) <= lacking(line) }
  claim every line in result.lines {
    0 <= line.lent <= max(0, line.balance.ready - line.balance.species.target)
  }

  // No seedling is promised twice: all that the lines say to plant of a species is what it lends.
  claim if have_distinct_ids(all_species) {
    every line in result.lines { promised(result.lines, line.balance.species.id) == line.lent }
  }

  // What each borrows depends on nothing but what's ready.
  claim every at, line in result.lines {
    borrowed(line)
      == substitutes.all_taken(substitutes.share_out(balances_of(plan, all_species, rain)), at)
  }

  balances = balances_of(plan, all_species, rain)
  transfers = substitutes.share_out(balances)

  var lines = List<Line>()
  for at, balance in balances {
    invariant lines.size == at and every i, line in lines { line.balance == balances[i] }
    invariant every line in lines { borrowed(line) <= lacking(line) }
    invariant every i, line in lines { borrowed(line) == substitutes.all_taken(transfers, i) }
    invariant every line in lines { has_only_accepted(line, all_species) }
    invariant if have_distinct_ids(all_species) {
      every giver, species in all_species {
        promised(lines, species.id) == given_before(transfers, giver, at)
      }
    }

    lines.push(Line {
      balance,
      cause: if balance.short() > 0 {
        cause_of_shortfall(plan, balance.species, rain)
      } else {
        none
      },
      substitutes: substitutes_for(at, transfers, all_species),
      lent: substitutes.given(transfers, at),
    })
  }

  prove every giver, line in lines {
    line.balance.species == all_species[giver]
      and line.lent == given_before(transfers, giver, lines.size)
  }

  Outlook { rain, lines }
}

pub fn balances_of(plan: Plan, all_species: [Species], rain: Rain) -> List<Balance> {
  all_species.map(species => Balance { species, ready: plan.ready(species.id, rain) })
}

// Returns whether these rains find no more short, and no more missing, than under the `shown` plan.
pub fn is_no_worse(plan: Plan, shown: Plan, all_species: [Species], rain: Rain) -> Bool {
  claim if result {
    Outlook.of(plan, all_species, rain).missing() <= Outlook.of(shown, all_species, rain).missing()
      and Outlook.of(plan, all_species, rain).short()
        <= Outlook.of(shown, all_species, rain).short()
  }

  // The week in which they're looked at makes no difference.
  claim if have_same_batches(plan, shown) { result }

  (now, was) = (Outlook.of(plan, all_species, rain), Outlook.of(shown, all_species, rain))
  prove if have_same_batches(plan, shown) {
    balances_of(plan, all_species, rain) == balances_of(shown, all_species, rain)
  }

  prove if have_same_batches(plan, shown) { now.lines.map(lacking) == was.lines.map(lacking) }
  prove if have_same_batches(plan, shown) { now.lines.map(borrowed) == was.lines.map(borrowed) }
  now.missing() <= was.missing() and now.short() <= was.short()
}

pub spec fn have_same_batches(one: Plan, other: Plan) -> Bool {
  identical(one.season, other.season)
    and one.locked == other.locked
    and one.proposed == other.proposed
}

// What one species gives to those that are listed before position `end`.
spec fn given_before(transfers: [Transfer], giver: Int, end: Int) -> Int {
  transfers.sum(it => if it.giver == giver and it.taker < end { it.seedlings } else { 0 })
}

fn substitutes_for(taker: Size, transfers: [Transfer], all_species: [Species]) -> List<Substitute> {
  claim result.sum(it => it.seedlings) == substitutes.all_taken(transfers, taker)
  claim every found in result {
    any it in transfers {
      it.taker == taker
        and all_species.get(it.giver) == found.species
        and it.seedlings == found.seedlings
    }
  }

  claim if have_distinct_ids(all_species) {
    every giver, species in all_species {
      given_before(transfers, giver, taker) + seedlings_of(result, species.id)
        == given_before(transfers, giver, taker + 1)
    }
  }

  var found = List<Substitute>()
  for it in transfers {
    if it.taker == taker {
      found.push(Substitute { species: all_species[it.giver], seedlings: it.seedlings })
    }
  }

  found
}

// The last week to sow asks least of the nursery, so whatever is tightest for it gets the blame.
fn cause_of_shortfall(plan: Plan, species: Species, rain: Rain) -> Cause {
  week =
    options_for(plan, species).last_where(it => it.serves.has(rain))?.week else return :too_late
  by_water = plan.room_in(:water, species, week)
  by_beds = plan.room_in(:beds, species, week)
  :lack_of(if by_water < by_beds { :water } else { :beds })
}

pub fn Outlook.target(self) -> Int { @lines.sum(line => line.balance.species.target) }

pub fn Outlook.own(self) -> Int {
  // A surplus of one species doesn't hide a shortfall in another.
  claim result == @lines.sum(line => min(line.balance.ready, line.balance.species.target))

  @lines.sum(line => line.own())
}

pub fn Outlook.short(self) -> Int {
  claim result == @lines.sum(lacking)

  // She's told that every target is met only if each one is.
  claim (result == 0) == every line in @lines { line.balance.ready >= line.balance.species.target }

  @target() - @own()
}

pub fn Outlook.substituted(self) -> Int {
  claim result == @lines.sum(borrowed)

  @lines.sum(line => line.substituted())
}

pub fn Outlook.missing(self) -> Int {
  claim result == @lines.sum(lacking) - @lines.sum(borrowed)

  // She's told that she'll have enough only if each species does, with its substitutes.
  // `Outlook.of` claims the condition.
  claim if every line in @lines { borrowed(line) <= lacking(line) } {
    result >= 0 and (result == 0) == every line in @lines { borrowed(line) == lacking(line) }
  }

  @short() - @substituted()
}

pub fn most_missing(outlooks: [Outlook]) -> Int {
  claim every it in outlooks { it.missing() <= result }
  claim if outlooks.is_empty() {
    result == 0
  } else {
    any it in outlooks { it.missing() == result }
  }

  outlooks.map(it => it.missing()).max() else 0
}
