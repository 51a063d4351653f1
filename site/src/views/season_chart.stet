// The whole season on one time axis: each batch's life, and under those the water and the beds.
import icons { Icon }
import locale
import ../rules/batch { Resource }
import ../rules/schedule { Listing, Span }
import ../rules/season { Rain }
import ../store
import ../words
import ./batch_dialog
import ./load_lane { CisternLane, LoadLane }

pub view SeasonChart(rain: Rain) {
  live span = Span.of(store.plan)
  live course = store.plan.water_in(rain, @span.first, @span.end)

  <section class="panel">
    <header>
      <h2>"The season, with {rain.name} rains"</h2>
      <Legend/>
    </header>
    <div class="chart">
      <Months span={@span}/>
      for i, listing in store.listings key i {
        <BatchLane listing={listing} span={@span} rain_week={store.rains.week(rain)}/>
      }
      if store.listings.is_empty() { <p class="muted">"Nothing can be sown."</p> }
      for resource in Resource.all {
        <LoadLane resource={resource} span={@span} rain={rain} course={@course}/>
        if resource is :water and @course.any(it => it.reading.size > 0) {
          <CisternLane span={@span} course={@course}/>
        }
      }
      <Markers span={@span} chosen={rain}/>
    </div>
    <p class="hint muted">
      "A batch counts where the line of the rains crosses its right age. "
      "A species that spoils quickly is sown more than once, so that each date finds some ready."
    </p>
  </section>
}

view Legend() {
  <ul class="legend">
    <li class="locked"><i class="growing"></i>"Locked"</li>
    <li><i class="growing"></i>"Proposed"</li>
    <li><i class="ready"></i>"Right age to plant"</li>
  </ul>
}

view Months(span: Span) {
  live starts = span.month_starts()

  <div class="lane months" aria-hidden="true">
    <div class="track">
      for i, (day, left) in @starts key i {
        <span style.left="{left}%" style.right="{100.0 - (@starts.get(i + 1)?.1 else 100.0)}%">
          {locale.date(day, :short_month)}
        </span>
      }
    </div>
  </div>
}

view BatchLane(listing: Listing, span: Span, rain_week: Int) {
  live batch = listing.batch
  live ready_from = @batch.week + @batch.species.youngest
  live ready_until = @batch.week + @batch.species.oldest
  live dates = "Sown in the week of {words.week(@batch.week)}. Ready from the week of {words.week(@ready_from)} through that of {words.week(@ready_until)}."

  <div
    class="lane batch"
    class.locked={listing.is_locked()}
    class.unused={@batch.stage(rain_week) != :ready}
  >
    <button
      class="plain label"
      aria-label="Open {words.batch_name(@batch)}"
      data-tip={@dates}
      on.click={batch_dialog.open(listing)}
    >
      <span class="name">{@batch.species.name}</span>
      if listing.is_locked() { <Icon name={icons.lock}/> }
      <small>{words.bags(@batch.bags)}</small>
    </button>
    <div class="track" data-tip={@dates}>
      <i
        class="growing"
        style.left="{span.percent(@batch.week)}%"
        style.right="{100.0 - span.percent(@ready_from)}%"
      ></i>
      <i
        class="ready"
        style.left="{span.percent(@ready_from)}%"
        style.right="{100.0 - span.percent(@ready_until + 1)}%"
      ></i>
    </div>
    <span class="note">{words.outcome(@batch, rain_week)}</span>
  </div>
}

// The lines for this week and the three rains, which lie over all the other lanes.
view Markers(span: Span, chosen: Rain) {
  <div class="lane markers" aria-hidden="true">
    <div class="track">
      <div class="wet" style.left="{span.middle_of(store.rains.week(chosen))}%"></div>
      if span.first <= store.this_week < span.end {
        <div class="marker now" style.left="{span.middle_of(store.this_week)}%">
          <span>"Now"</span>
        </div>
      }
      for rain in Rain.all {
        <div
          class="marker"
          data-label={rain}
          class.chosen={rain == chosen}
          style.left="{span.middle_of(store.rains.week(rain))}%"
        >
          <span>{rain.label}</span>
        </div>
      }
    </div>
  </div>
}
