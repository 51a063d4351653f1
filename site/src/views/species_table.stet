// The species that the project wants, and how each one grows.
import icons { Icon }
import extra/data_table { actions_column, column }
import ../rules/species { Species }
import ../store
import ../words
import ./species_dialog
import ./whole_table { WholeTable }

pub view SpeciesTable() {
  live columns = [
    column("name", "Name"),
    column("target", "Target"),
    column("youngest", "Ready at"),
    column("sprouting", "Sprout"),
    column("survival", "Survive"),
    column("water", "Water a week"),
    column("bag", "Bag"),
    column("substitutes", "Acceptable substitutes", sortable: false, cell_class: "wrap"),
    actions_column("Actions"),
  ]

  <section class="panel">
    <header>
      <hgroup>
        <h1>"Species and targets"</h1>
        <p>"How many seedlings the planters want, and what it takes to raise them."</p>
      </hgroup>
      <AddSpecies/>
    </header>
    <WholeTable
      rows={store.all_species}
      id_of={species => "{species.id}"}
      columns={@columns}
      label="Species and targets"
      empty="There are no species yet."
    >
      view cell(species, field) { <Cell species={species} field={field}/> }
    </WholeTable>
  </section>
}

pub view AddSpecies() {
  <button class="primary" on.click={species_dialog.open(none)}>
    <Icon name={icons.plus}/>"Add a species"
  </button>
}

view Cell(species: Species, field: Str) {
  match field {
    "name" => <span class="two-lines">
      <b>"{species.name} "</b><small><i>{species.botanical_name}</i></small>
    </span>
    "target" => "{words.number(species.target)}"
    "youngest" => "{species.youngest}–{species.oldest} weeks"
    "sprouting" => "{species.sprouting}%"
    "survival" => "{species.survival}%"
    "water" => "{words.amount(:water, species.water.units)} a bag"
    "bag" => "{species.bag.label}"
    "substitutes" => if species.substitutes.is_empty() {
      <span class="muted">"None"</span>
    } else {
      {store.substitute_names(species).join(", ")}
    }
    else => <button
      class="ghost icon"
      aria-label="Edit {species.name}"
      on.click={species_dialog.open(species)}
    >
      <Icon name={icons.pencil}/>
    </button>
  }
}
