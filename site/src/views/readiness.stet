// Each species against its target, under all three rains at once.
import fields
import extra/data_table { column }
import ../rules/outlook { Line }
import ../rules/season { Rain }
import ../store
import ../words
import ./whole_table { WholeTable }

data Row { position: Int, name: Text, target: Int, early: Int, usual: Int, late: Int }
Row is fields.Fields

fn line_for(position: Int, rain: Rain) -> Line? { store.outlooks[Int(rain)].lines.get(position) }

fn row_at(position: Int) -> Row {
  species = store.all_species[position]
  ready = store.outlooks.map(outlook => outlook.lines[position].balance.ready)
  Row {
    position,
    name: species.name,
    target: species.target,
    early: ready[0],
    usual: ready[1],
    late: ready[2],
  }
}

pub view Readiness() {
  live rows = List.filled_by(store.all_species.size, position => row_at(position))
  live columns = [column("name", "Species"), column("target", "Target")]
    + Rain.all.map(rain => column(rain.name, "{rain.label} rains"))

  <section class="panel readiness">
    <h2>"Seedlings ready to plant"</h2>
    <WholeTable
      rows={@rows}
      id_of={row => "{row.position}"}
      columns={@columns}
      cards={false}
      label="Seedlings ready to plant"
    >
      view cell(row, field) {
        if Rain.from_name(field) is some(rain) and line_for(row.position, rain) is some(line) {
          <Standing line={line}/>
        } else if field == "target" {
          {words.number(row.target)}
        } else {
          {row.name}
        }
      }
    </WholeTable>
  </section>
}

view Standing(line: Line) {
  live balance = line.balance

  <span class="standing two-lines">
    <b>"{words.number(@balance.ready)} "</b>
    if @balance.short() > 0 {
      <small class="short">"{words.number(@balance.short())} short"</small>
    } else if line.lent > 0 {
      <small>"{words.number(@balance.spare())} spare, {words.number(line.lent)} lent"</small>
    } else if @balance.spare() > 0 {
      <small>"{words.number(@balance.spare())} spare"</small>
    } else {
      <small>"on target"</small>
    }
  </span>
}
