// What's short under the chosen rains, why, what can stand in for it, and what would close the gap.
import icons { Icon }
import worker
import ../rules/cistern { Volume }
import ../rules/outlook { Cause, Line }
import ../rules/remedies { Increase }
import ../rules/season { Rain }
import ../rules/species { Species }
import ../store
import ../words

pub view Shortfalls(rain: Rain) {
  live lines = store.outlooks[Int(rain)].lines

  <section class="panel shortfalls">
    <h2>"Shortfalls, with {rain.name} rains"</h2>
    if @lines.all(line => line.cause is none) {
      <p class="muted">"There are none. Every species meets its own target."</p>
    }
    for line in @lines key line.balance.species.id {
      if line.cause is some(cause) { <Shortfall line={line} cause={cause} rain={rain}/> }
    }
    if @lines.any(line => line.cause is some(:lack_of(_))) { <Remedy/> }
    <label>
      <input
        type="checkbox"
        role="switch"
        checked={store.nursery.sows_substitutes}
        on.change={store.apply(:sow_substitutes(checked), "Replanned.")}
      />
      "Sow extra substitutes if there's room"
    </label>
  </section>
}

view Shortfall(line: Line, cause: Cause, rain: Rain) {
  live species = line.balance.species
  live accepted = store.substitute_names(@species)

  <article>
    <h3>
      <span>"{@species.name} "</span>
      <small>"{words.number(line.own())} of {words.number(@species.target)}"</small>
    </h3>
    <div class="meter" aria-hidden="true">
      <i class="own" style.flex-grow="{line.own()}"></i>
      <i class="substitute" style.flex-grow="{line.substituted()}"></i>
      <i class="missing" style.flex-grow="{line.missing()}"></i>
    </div>
    <p><b>"{words.number(line.balance.short())} short. "</b>{explain(cause, @species, rain)}</p>
    for substitute in line.substitutes key substitute.species.id {
      <p class="swap">
        <Icon name={icons.arrow_right_left}/>
        "Plant {words.number(substitute.seedlings)} spare {substitute.species.name} instead."
      </p>
    }
    if line.missing() > 0 {
      <p class="muted">
        if @accepted.is_empty() {
          "It has no acceptable substitutes."
        } else {
          "No {@accepted.join(" or ")} is spare for the last {words.number(line.missing())}."
        }
      </p>
    }
  </article>
}

fn explain(cause: Cause, species: Species, rain: Rain) -> Text {
  last_chance = store.rains.week(rain) - species.youngest
  match cause {
    :too_late => "The last chance to sow it was the week of {words.week(last_chance)}."
    :lack_of(:water) => "{if store.has_cistern { "The well and the cistern" } else { "The well" }} can't water any more."
    :lack_of(:beds) => "The beds can't hold any more."
  }
}

// Each of these searches replans many times, which takes seconds in a large nursery.
type Search<Answer> = running | done(Answer)

fn in_background<Answer: Owned + Copy>(search: pure fn() -> Answer uses nothing) -> Search<Answer> {
  // A worker can't be loaded if the network has gone since the page was opened.
  :done(await worker.run(search) else search())
}

view Remedy() {
  var search: Search<List<Increase>> = :running

  task find_remedy {
    restart on store.plan, store.all_species

    @search = :running
    (plan, all_species) = (copy store.plan, copy store.all_species)
    @search = await in_background(() => remedies.remedy_for(plan, all_species))
  }

  if @search is :running {
    <p class="remedies muted">"Working out what would meet every target…"</p>
  } else if @search is :done(remedy) and not remedy.is_empty() {
    <div class="remedies">
      <b>"To meet every target that there's still time for, whenever the rains come, find:"</b>
      <ul>
        for increase in remedy { <li>{describe(increase)}</li> }
      </ul>
      if remedy.any(it => it.resource is :water) { <CisternInstead remedy={remedy}/> }
    </div>
  }
}

view CisternInstead(remedy: List<Increase>) {
  var search: Search<Volume?> = :running

  task find_size {
    restart on store.plan, store.all_species, remedy

    @search = :running
    (plan, all_species, asked) = (copy store.plan, copy store.all_species, copy remedy)
    @search = await in_background(() => remedies.cistern_instead(plan, all_species, asked))
  }

  if @search is :running {
    <p class="instead muted">"Working out whether a cistern would do…"</p>
  } else if @search is :done(some(size)) {
    <p class="instead">{describe_cistern(size)}</p>
  }
}

fn describe(increase: Increase) -> Text {
  amount = words.number(increase.amount)
  beyond = if store.has_cistern { " than the well and the cistern give" } else { "" }
  match increase.resource {
    :water => "{amount} L more a week{beyond}, in {words.week_range(increase.first_week, increase.last_week)}"
    :beds => "{amount} m² more of shaded beds"
  }
}

fn describe_cistern(size: Int) -> Text {
  condition = if store.has_cistern {
    "with the same level and loss as yours"
  } else {
    "if it starts empty this week and loses nothing"
  }

  "A cistern of {words.litres(size)} would do in place of the extra litres, {condition}."
}
