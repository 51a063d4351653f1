// A column for each week, with what the batches need of one resource against what there is.
import icons { Icon }
import widgets/list_keys
import ../rules/batch { Resource, total_need }
import ../rules/plan { Plan }
import ../rules/schedule { Span }
import ../rules/season { Rain }
import ../store
import ../words

data Load { key week: Int, locked: Int, needed: Int, supply: Int }

fn load_in(plan: Plan, resource: Resource, week: Int, rain: Rain) -> Load {
  Load {
    week,
    locked: total_need(plan.locked, resource, week, plan.season.rains.week(rain)),
    needed: plan.need(resource, week, rain),
    supply: plan.season.supply(resource, week),
  }
}

pub view LoadLane(resource: Resource, span: Span, rain: Rain) {
  live loads =
    List.filled_by(span.end - span.first, i => load_in(store.plan, resource, span.first + i, rain))
  live scale = @loads.map(load => max(load.needed, load.supply)).max() else 0
  live tightest = @loads.filter(load => load.needed > 0).min_by(load => load.supply - load.needed)

  // Tab stops at one week, and the arrow keys go on to the others.
  var focused_week: Int? = none
  live tab_stop = (@focused_week else store.this_week).clamp(span.first, span.end - 1)

  fn move_focus(pressed: KeyEvent, from: Size) {
    move = list_keys.move_for(pressed.key, :row) else return
    to = list_keys.item_after(move, from, @loads.size, :stop, _ => true) else return
    pressed.prevent_default()
    Window.focus("week-{resource.name}-{to}")
  }

  <div class="lane load" data-resource={resource}>
    <div class="label">
      <strong>
        <Icon name={if resource is :water { icons.droplet } else { icons.grid_3x3 }}/>
        {resource.label}
      </strong>
      if @tightest is some(load) {
        <small>"Tightest in the week of {words.week(load.week)}: {usage(resource, load)}"</small>
      }
    </div>
    <div class="track">
      for at, load in @loads {
        <Column
          resource={resource}
          load={load}
          scale={@scale}
          id="week-{resource.name}-{at}"
          tabindex={if load.week == @tab_stop { 0 } else { -1 }}
          on.focus={@focused_week = load.week}
          on.keydown={move_focus(event, at)}
        />
      }
    </div>
    <small class="note">
      if resource is :water { "The line is the well's yield" } else { "The line is all the beds" }
    </small>
  </div>
}

view Column(resource: Resource, load: Load, scale: Int, ...div) {
  live description = "Week of {words.week(load.week)}: {usage(resource, load)}"

  <div
    class="week"
    class.over={load.needed > load.supply}
    role="img"
    aria-label={@description}
    data-tip={@description}
    ...
  >
    <i class="needed" style.height="{percent(load.needed, scale)}%"></i>
    <i class="locked" style.height="{percent(load.locked, scale)}%"></i>
    <i class="supply" style.height="{percent(load.supply, scale)}%"></i>
  </div>
}

fn usage(resource: Resource, load: Load) -> Text {
  "{words.amount(resource, load.needed)} of {words.amount(resource, load.supply)}"
}

fn percent(amount: Int, scale: Int) -> F64 { 100.0 * F64(amount) / F64(max(1, scale)) }
