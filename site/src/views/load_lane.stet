// A column for each week, with what the batches need of one resource against what there is, or with
// the cistern's level against its size.
import icons { Icon }
import widgets/list_keys
import ../rules/batch { Resource, total_need }
import ../rules/plan { Plan }
import ../rules/schedule { Span }
import ../rules/season { Rain }
import ../rules/units { hundred_percent }
import ../rules/water { Water }
import ../store
import ../words

// The amounts are in hundredths, and `stored` is what the cistern has on Monday.
data Load { key week: Int, locked: Int, needed: Int, supply: Int, stored: Int }

fn load_in(plan: Plan, resource: Resource, its_water: Water, rain: Rain) -> Load {
  week = its_water.week
  Load {
    week,
    locked: total_need(plan.locked, resource, week, plan.season.rains.week(rain)),
    needed: plan.need(resource, week, rain),
    supply: plan.season.supply(resource, week),
    stored: if resource is :water { its_water.stored() } else { 0 },
  }
}

fn Load.spare(self) -> Int { @supply + @stored - @needed }

pub view LoadLane(resource: Resource, span: Span, rain: Rain, course: [Water]) {
  live loads = course.map(it => load_in(store.plan, resource, it, rain))
  live tightest = @loads.filter(load => load.needed > 0).min_by(load => load.spare())
  live bars = @loads.map(load => Bar {
    week: load.week,
    pale: load.needed,
    solid: load.locked,
    line: load.supply,
    is_over: load.spare() < 0,
    description: "Week of {words.week(load.week)}: {usage(resource, load)}",
  })

  var chosen_week: Int? = none

  <div class="lane load" data-resource={resource}>
    <div class="label">
      <strong>
        <Icon name={if resource is :water { icons.droplet } else { icons.grid_3x3 }}/>
        {resource.label}
      </strong>
      if @tightest is some(load) {
        <small>"Tightest in the week of {words.week(load.week)}: {usage(resource, load)}"</small>
      }
    </div>
    <Bars name={resource.name} bars={@bars} span={span} chosen_week={edit @chosen_week}/>
    <small class="note">
      if resource is :water { "The line is the well's yield" } else { "The line is all the beds" }
    </small>
  </div>
}

fn usage(resource: Resource, load: Load) -> Text {
  var text = "{words.amount(resource, load.needed)} of {words.amount(resource, load.supply)}"
  if load.stored > 0 {
    text.add(", with {words.amount(resource, load.stored)} more in the cistern")
  }

  text
}

// A finger gets no tooltip, so the chosen week is also written out, and buttons step through them.
pub view CisternLane(span: Span, course: [Water]) {
  live bars = course.map(it => Bar {
    week: it.week,
    pale: it.level,
    line: it.reading.size,
    description: "Week of {words.week(it.week)}: {level_and_flow(it)}",
  })

  var chosen_week: Int? = none
  live week = week_to_read(@chosen_week, span)

  <div class="lane load" data-resource="cistern">
    <div class="label">
      <div class="stepper">
        <strong><Icon name={icons.cylinder}/>"Cistern"</strong>
        <button
          class="ghost icon small"
          aria-label="The cistern's week before"
          on.click={@chosen_week = @week - 1}
        >
          <Icon name={icons.chevron_left}/>
        </button>
        <button
          class="ghost icon small"
          aria-label="The cistern's week after"
          on.click={@chosen_week = @week + 1}
        >
          <Icon name={icons.chevron_right}/>
        </button>
      </div>
      <small aria-live="polite">{@bars.get(@week - span.first)?.description else ""}</small>
    </div>
    <Bars name="cistern" bars={@bars} span={span} chosen_week={edit @chosen_week}/>
    <small class="note">"The line is its size"</small>
  </div>
}

fn level_and_flow(it: Water) -> Text {
  if it.reading.size == 0 { return "no cistern" }
  flow = if it.put_in() > 0 {
    "{words.amount(:water, it.put_in())} put in"
  } else if it.drawn() > 0 {
    "{words.amount(:water, it.drawn())} drawn"
  } else {
    "none put in or drawn"
  }

  "{words.litres(it.level)} on Monday, {flow}"
}

// A lane's bars share one unit, which is hundredths for a load and litres for the cistern.
data Bar {
  key week: Int,
  pale: Int,
  solid: Int = 0,
  line: Int,
  is_over: Bool = false,
  description: Text,
}

fn week_to_read(chosen: Int?, span: Span) -> Int {
  (chosen else store.this_week).clamp(span.first, span.end - 1)
}

view Bars(name: Literal, bars: [Bar], span: Span, edit chosen_week: Int?) {
  live scale = bars.map(bar => max(bar.pale, bar.line)).max() else 0

  // Tab stops at one week, and the arrow keys go on to the others.
  live tab_stop = week_to_read(@chosen_week, span)

  fn move_focus(pressed: KeyEvent, from: Size) {
    move = list_keys.move_for(pressed.key, :row) else return
    to = list_keys.item_after(move, from, bars.size, :stop, _ => true) else return
    pressed.prevent_default()
    Window.focus("week-{name}-{to}")
  }

  <div class="track">
    for at, bar in bars {
      <Column
        bar={bar}
        scale={@scale}
        id="week-{name}-{at}"
        tabindex={if bar.week == @tab_stop { 0 } else { -1 }}
        on.focus={@chosen_week = bar.week}
        on.keydown={move_focus(event, at)}
      />
    }
  </div>
}

view Column(bar: Bar, scale: Int, ...div) {
  <div
    class="week"
    class.over={bar.is_over}
    role="img"
    aria-label={bar.description}
    data-tip={bar.description}
    ...
  >
    <i class="needed" style.height="{percent(bar.pale, scale)}%"></i>
    <i class="locked" style.height="{percent(bar.solid, scale)}%"></i>
    <i class="supply" style.height="{percent(bar.line, scale)}%"></i>
  </div>
}

fn percent(amount: Int, scale: Int) -> F64 {
  F64(hundred_percent) * F64(amount) / F64(max(1, scale))
}
