// The one form for a batch. It locks a proposal, records a sowing that wasn't proposed, and takes a
// sprouting count.
import time { Date }
import widgets/dialog
import ../rules/batch { Bags, Batch, Sprouts }
import ../rules/count_entry { CountEntry }
import ../rules/nursery { Sowing }
import ../rules/schedule { Listing }
import ../rules/season { Rain }
import ../rules/species { Bag, BagSize, BagWater, Species }
import ../rules/weeks { Week }
import ../store
import ../words
import ./species_dialog { BagChoice }

// A sowing that the plan didn't propose has no listing.
data Subject { listing: Listing? }

var subject: Subject? = none

pub fn open(take listing: Listing?) {
  store.check_date()
  @subject = Subject { listing }
}

fn close() { @subject = none }

pub view BatchDialog() {
  if @subject is some(subject) {
    <dialog.AlertDialog aria-labelledby="batch-title" on.close={close()}>
      <BatchForm original={subject.listing?.batch} locked_as={subject.listing?.locked_as}/>
    </dialog.AlertDialog>
  }
}

view BatchForm(original: Batch?, locked_as: Int?) {
  var species_id: Int? = original?.species.id
  var day: Date? = weeks.monday(original?.week else store.this_week)
  var bags: Bags? = original?.bags
  var size = original?.bag().size else BagSize.small
  var water: BagWater? = original?.bag().water
  var counting = CountEntry(original?.count)
  var has_tried = false

  live chosen = species_for(@species_id, original)
  live problem = problem_with(@day, @bags, @counting.sprouted)

  // A later proposal still has its forecast, though it can't be saved with that date.
  live refusal = @problem else too_soon(@day, store.this_week)

  fn offer_usual_bag() {
    species = @chosen else return
    (@size, @water) = (species.bag, species.water)
  }

  fn entered() -> Batch? {
    if @problem is not none { return none }
    species = try @chosen
    uncounted = Batch {
      species,
      week: weeks.containing(try @day),
      bags: try @bags,
      own_bag: if @size == species.bag { none } else { Bag { size: @size, water: try @water } },
    }

    if @counting.sprouted is none { return uncounted }
    this_week = try Week.of(store.this_week)
    count = @counting.count(uncounted.week, this_week, is_corrected(uncounted, original))
    Batch { ..uncounted, count }
  }

  fn submit() {
    @has_tried = true
    store.check_date()
    if @refusal is none { save(entered() else return, original, locked_as) }
  }

  <form on.submit={submit()}>
    <h2 id="batch-title">{title(original, locked_as)}</h2>
    if original is none {
      <label>
        "Species"
        <select required value={edit @species_id} on.change={offer_usual_bag()}>
          <option value="">"Choose one"</option>
          for species in store.all_species { <option value="{species.id}">{species.name}</option> }
        </select>
      </label>
    }
    <div class="pair">
      <label>"Sown in the week of" <input type="date" required value={edit @day}/></label>
      <label>
        "Bags sown"
        <input
          inputmode="numeric"
          required
          autofocus={original is not none and locked_as is none}
          value={edit @bags}
        />
      </label>
      if @chosen is some(species) {
        <BagChoice bag={edit @size}/>
        if @size != species.bag {
          <label>
            "Litres a week for one bag" <input required inputmode="decimal" value={edit @water}/>
          </label>
        }
      }
    </div>
    <CountFields entry={edit @counting} has_focus={locked_as is not none}/>
    if entered() is some(batch) { <Forecast batch={batch}/> }
    if @has_tried and @refusal is some(message) {
      <p class="alert danger" role="alert">{message}</p>
    }
    <footer>
      if locked_as is some(id) and original is some(seen) {
        <button type="button" class="ghost aside" on.click={unlock(id, seen)}>
          "Unlock: it wasn't sown"
        </button>
      }
      <button type="button" on.click={close()}>"Cancel"</button>
      <button class="primary">
        if locked_as is none { "Lock batch" } else { "Save and replan" }
      </button>
    </footer>
  </form>
}

view CountFields(edit entry: CountEntry, has_focus: Bool) {
  <label>
    "Bags that sprouted"
    <input
      inputmode="numeric"
      placeholder="Not counted yet"
      autofocus={has_focus}
      value={edit @entry.sprouted}
      on.input={@entry.note_typing()}
    />
  </label>
  if @entry.sprouted is not none {
    <label>
      <input type="checkbox" checked={@entry.is_cleared()} on.change={@entry.set_cleared(checked)}/>
      "I've cleared away the empty bags"
    </label>
  }
}

// Another tab may have removed the species, and saving then tells her so.
fn species_for(id: Int?, original: Batch?) -> Species? {
  store.nursery.species.get(try id) else original?.species
}

fn is_corrected(batch: Batch, original: Batch?) -> Bool {
  original is some(was) and (was.week, was.bags, was.bag()) != (batch.week, batch.bags, batch.bag())
}

fn title(original: Batch?, locked_as: Int?) -> Text {
  batch = original else return "Record a sowing"
  if locked_as is none { "Lock {batch.species.name} as sown" } else { "Count {batch.species.name}" }
}

fn problem_with(day: Date?, bags: Bags?, sprouted: Sprouts?) -> Text? {
  if day is some(date) and not weeks.is_supported(date) {
    return "The year has to be from {weeks.first_year} to {weeks.last_year}."
  }

  sown = try bags
  if (try sprouted) > sown {
    "No more can have sprouted than the {words.bags(sown)} sown."
  } else {
    none
  }
}

fn too_soon(day: Date?, this_week: Int) -> Text? {
  if weeks.containing(try day) <= this_week { return none }
  "That week hasn't come yet. Give the date on which it was really sown."
}

fn save(batch: Batch, original: Batch?, locked_as: Int?) {
  if locked_as is some(id) and original is some(seen) {
    store.apply(:amend(id, as_shown(seen), Sowing.of(batch)), "Saved {words.batch_name(batch)}.")
  } else {
    store.apply(
      :lock(Sowing.of(batch), original.map(Sowing.of)),
      "Locked {words.batch_name(batch)}.",
    )
  }

  close()
}

// Returns what's saved of a batch if it's still as she saw it. Its species may have changed size.
fn as_shown(seen: Batch) -> Sowing {
  var sowing = Sowing.of(seen)
  if store.nursery.species.get(seen.species.id) is some(now) and now.bag != seen.species.bag {
    sowing.own_bag = now.bag_to_keep(seen.bag())
  }

  sowing
}

fn unlock(id: Int, seen: Batch) {
  store.apply(:unlock(id, as_shown(seen)), "Unlocked the batch.")
  close()
}

// Shows the sum behind the batch's figures while she types.
view Forecast(batch: Batch) {
  <div class="forecast">
    <p>
      "{words.bags(batch.bags)} → {words.number(batch.sprouts())} "
      if batch.count is none {
        "expected to sprout ({batch.species.sprouting}%)"
      } else {
        "counted"
      }
      " → {words.number(batch.seedlings())} expected to survive ({batch.species.survival}%)"
    </p>
    <dl>
      for rain in Rain.all {
        week = store.rains.week(rain)
        <div class.ready={batch.stage(week) is :ready}>
          <dt>"{rain.label} rains"</dt>
          <dd>{words.outcome(batch, week)}</dd>
        </div>
      }
    </dl>
  </div>
}
