// The form that adds, changes or removes a species.
import text_search
import unicode
import widgets/combobox { MultiSelect, Option }
import widgets/dialog
import ../rules/species { Age, BagSize, BagWater, Percent, RowLength, Species, Target }
import ../store
import ../words

// A species that's being added has no original.
data Subject { original: Species? }

var subject: Subject? = none

pub fn open(take original: Species?) { @subject = Subject { original } }

fn close() { @subject = none }

pub view SpeciesDialog() {
  if @subject is some(subject) {
    <dialog.AlertDialog aria-labelledby="species-title" on.close={close()}>
      <SpeciesForm key={subject.original?.id else 0} original={subject.original}/>
    </dialog.AlertDialog>
  }
}

view SpeciesForm(original: Species?) {
  var name: Text = original?.name else ""
  var botanical_name: Text = original?.botanical_name else ""
  var target: Target? = original?.target
  var youngest: Age? = original?.youngest
  var oldest: Age? = original?.oldest
  var sprouting: Percent? = original?.sprouting
  var survival: Percent? = original?.survival
  var water: BagWater? = original?.water
  var bag = original?.bag else BagSize.small
  var bags_to_a_row: RowLength? = original?.bags_to_a_row else 1
  var substitutes: List<Int> = original?.substitutes else []
  var has_tried = false

  live others = store.all_species.filter(species => species.id != original?.id)
  live problem = problem_with(@name, @youngest, @oldest, @bags_to_a_row, @others)

  fn entered() -> Species? {
    if @problem is not none { return none }
    Species {
      id: original?.id else 0,
      name: unicode.trim(@name),
      botanical_name: unicode.trim(@botanical_name),
      target: try @target,
      youngest: try @youngest,
      oldest: try @oldest,
      sprouting: try @sprouting,
      survival: try @survival,
      water: try @water,
      bag: @bag,
      bags_to_a_row: try @bags_to_a_row,
      substitutes: @substitutes,
    }
  }

  fn submit() {
    @has_tried = true
    species = entered() else return
    store.apply(
      if original is some(seen) { :edit_species(seen, species) } else { :add_species(species) },
      "Saved {species.name}.",
    )
    close()
  }

  <form on.submit={submit()}>
    <h2 id="species-title">
      if original is some(species) { "Change {species.name}" } else { "New species" }
    </h2>
    <div class="pair">
      <label>"Common name" <input required maxlength="60" value={edit @name}/></label>
      <label>
        "Botanical name" <input maxlength="80" placeholder="Optional" value={edit @botanical_name}/>
      </label>
      <label>"Seedlings wanted" <input required inputmode="numeric" value={edit @target}/></label>
      <BagChoice bag={edit @bag}/>
      <label>
        "Youngest to plant (weeks)" <input required inputmode="numeric" value={edit @youngest}/>
      </label>
      <label>
        "Oldest to plant (weeks)" <input required inputmode="numeric" value={edit @oldest}/>
      </label>
      <label>
        "Bags that sprout (%)" <input required inputmode="numeric" value={edit @sprouting}/>
      </label>
      <label>
        "Sprouts that survive (%)" <input required inputmode="numeric" value={edit @survival}/>
      </label>
      <label>
        "Litres a week for one bag" <input required inputmode="decimal" value={edit @water}/>
      </label>
      <label>
        "Bags to a row"
        <input
          required
          inputmode="numeric"
          value={edit @bags_to_a_row}
          on.invalid={@has_tried = true}
        />
      </label>
    </div>
    if not @others.is_empty() {
      <SubstituteChoice ids={edit @substitutes} others={@others}/>
    }
    if @has_tried and @problem is some(message) {
      <p class="alert danger" role="alert">{message}</p>
    }
    <footer>
      if original is some(species) {
        <button type="button" class="ghost aside" on.click={remove(species)}>
          "Remove species"
        </button>
      }
      <button type="button" on.click={close()}>"Cancel"</button>
      <button class="primary">"Save and replan"</button>
    </footer>
  </form>
}

fn problem_with(
  name: Str,
  youngest: Age?,
  oldest: Age?,
  bags_to_a_row: RowLength?,
  others: [Species],
) -> Text? {
  if unicode.trim(name).is_empty() { return "Give the species a name." }
  if others.first_where(it => unicode.name_key(it.name) == unicode.name_key(name)) is some(twin) {
    return "There's already a species called {twin.name}."
  }

  if bags_to_a_row is none {
    return "A row has to be a whole number of bags, from 1 to 1,000."
  }

  if (try youngest) > (try oldest) {
    "The oldest age can't be less than the youngest."
  } else {
    none
  }
}

action remove(species: Species) {
  skip if running

  sown = store.nursery.sown.count((_, sowing) => sowing.species_id == species.id)
  detail = "That also removes its {words.counted(sown, "locked batch", "locked batches")}."
  if sown > 0
      and not await dialog.confirm(
        "Remove {species.name}?",
        detail: detail,
        accept: "Remove",
        decline: "Keep it",
        is_destructive: true,
      ) {
    return
  }

  store.apply(:remove_species(species), "Removed {species.name}.")
  close()
}

pub view BagChoice(edit bag: BagSize) {
  <label>
    "Bag size"
    <select value={edit @bag}>
      for size in BagSize.all {
        <option value={size.name}>"{size.label}, {100 / size.footprint} to a m²"</option>
      }
    </select>
  </label>
}

view SubstituteChoice(edit ids: List<Int>, others: [Species]) {
  var search = ""

  <div class="field">
    <label for="substitutes">"If it's short, the planters will accept"</label>
    <MultiSelect
      id="substitutes"
      placeholder="Choose species"
      chosen={others.filter(it => @ids.has(it.id)).map(option_for)}
      options={others.filter(it => text_search.contains(it.name, @search)).map(option_for)}
      on.search={@search = value}
      on.change={@ids = value.filter_map(option => option.value.to_int())}
    />
  </div>
}

fn option_for(species: Species) -> Option { Option { value: "{species.id}", label: species.name } }
