// The sowing calendar: every batch, to work from, print or send on.
import browser
import icons { Icon }
import locale
import extra/data_table { actions_column, column }
import ../rules/schedule { Listing }
import ../rules/season { Rain }
import ../rules/sheet { Row }
import ../store
import ../words
import ./batch_dialog
import ./to_do { BatchButton, Overdue, Overfull }
import ./whole_table { WholeTable }

pub view BatchTable() {
  live rows = sheet.rows(store.listings, store.rains)
  live columns = [
    column("species", "Species"),
    column("week", "Week of"),
    column("status", "Status"),
    column("bags", "Bags"),
    column("sprouts", "Sprouts"),
    column("early", "Early rains"),
    column("usual", "Usual rains"),
    column("late", "Late rains"),
    actions_column("Actions", width: 110),
  ]

  <Overdue/>
  <Overfull/>
  <section class="panel">
    <header>
      <hgroup>
        <h1>"Sowing calendar"</h1>
        <p>
          "Lock a batch once it's sown, and count it once it's up. A ≈ marks sprouts that are only estimated."
        </p>
      </hgroup>
      <button class="ghost" on.click={Window.print()}><Icon name={icons.printer}/>"Print"</button>
      <button
        class="ghost"
        on.click={Files.download(File([sheet.to_csv(@rows)], "sowing-calendar.csv"))}
      >
        <Icon name={icons.download}/>"Spreadsheet"
      </button>
      <button
        class="primary"
        disabled={store.all_species.is_empty()}
        on.click={batch_dialog.open(none)}
      >
        <Icon name={icons.plus}/>"Record a sowing"
      </button>
    </header>
    <WholeTable
      rows={@rows}
      id_of={row => "{row.position}"}
      columns={@columns}
      label="Sowing calendar"
      empty="Nothing is sown or proposed."
    >
      view cell(row, field) {
        if store.listings.get(row.position) is some(listing) {
          <Cell row={row} listing={listing} field={field}/>
        }
      }
    </WholeTable>
  </section>
}

view Cell(row: Row, listing: Listing, field: Str) {
  if Rain.from_name(field) is some(rain) {
    week = store.rains.week(rain)
    <span class={if listing.batch.stage(week) is :ready { "success" } else { "muted" }}>
      {words.outcome(listing.batch, week)}
    </span>
    return
  }

  match field {
    "species" => <b>{row.species}</b>
    "week" => "{locale.date(row.week)}"
    "status" => <span
      class="badge"
      class.success={row.status is :counted}
      class.warning={row.status is :locked}
    >
      {row.status.name}
    </span>
    "bags"
      if not listing.is_locked()
        and words.rows(listing.batch) is some(rows) => <span class="two-lines">
          "{words.number(row.bags)} "<small>{rows}</small>
        </span>
    "bags" => "{words.number(row.bags)}"
    "sprouts" => "{if row.status is :counted { "" } else { "≈ " }}{words.number(row.sprouts)}"
    else => <BatchButton listing={listing}/>
  }
}
