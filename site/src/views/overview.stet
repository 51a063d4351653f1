// The plan at a glance, as it would turn out under the chosen rains.
import ../rules/season { Rain }
import ./rain_cards { RainCards, Verdict }
import ./readiness { Readiness }
import ./season_chart { SeasonChart }
import ./shortfalls { Shortfalls }
import ./to_do { Overdue, Overfull, ToDo }

var rain = Rain.early

pub view Overview() {
  <Overdue/>
  <Verdict/>
  <Overfull/>
  <RainCards chosen={edit @rain}/>
  <div class="spread">
    <div class="notes">
      <ToDo/>
      <Shortfalls rain={@rain}/>
    </div>
    <div>
      <SeasonChart rain={@rain}/>
      <Readiness/>
    </div>
  </div>
}
