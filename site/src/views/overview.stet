// The plan at a glance, as it would turn out under the chosen rains.
import ../rules/season { Rain }
import ./rain_cards { RainCards, Verdict }
import ./season_chart { SeasonChart }

var rain = Rain.early

pub view Overview() {
  <Verdict/>
  <RainCards chosen={edit @rain}/>
  <SeasonChart rain={@rain}/>
}
