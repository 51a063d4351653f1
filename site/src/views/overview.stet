// The plan at a glance, as it would turn out under the chosen rains.
import ../rules/season { Rain }
import ../store
import ./rain_cards { RainCards, Verdict }
import ./readiness { Readiness }
import ./season_chart { SeasonChart }
import ./season_settings { SeasonOver }
import ./shortfalls { Shortfalls }
import ./species_table { AddSpecies }
import ./to_do { DrySpell, Overdue, Overfull, ToDo }

var rain = Rain.early

pub view Overview() {
  if store.all_species.is_empty() { <NothingToPlan/> } else { <Dashboard/> }
}

view NothingToPlan() {
  <section class="panel beginning">
    <img src="/icon.svg" alt="" width="64" height="64"/>
    <h1>"There's nothing to plan yet"</h1>
    <p class="muted">
      "Add the species that you have to raise, and check your rains, beds and well. "
      "The page will then propose what to sow, and when."
    </p>
    <AddSpecies/>
  </section>
}

view Dashboard() {
  <SeasonOver/>
  <Overdue/>
  <Verdict/>
  <Overfull/>
  <DrySpell/>
  <RainCards chosen={edit @rain}/>
  <div class="spread">
    <div class="notes">
      <ToDo/>
      <Shortfalls rain={@rain}/>
    </div>
    <div>
      <SeasonChart rain={@rain}/>
      <Readiness/>
    </div>
  </div>
}
