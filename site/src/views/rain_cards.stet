// The verdict, and a card for each rain date. The chosen card sets what the rest of the plan shows.
import icons { Icon }
import locale
import ../rules/outlook { Outlook, most_missing }
import ../rules/season { Rain }
import ../store
import ../words

pub view Verdict() {
  live bags = store.plan.proposed.sum(batch => batch.bags)
  live sown = store.plan.locked.sum(batch => batch.bags)

  <hgroup>
    <h1>
      if store.excesses.is_empty() {
        {verdict(store.outlooks)}
      } else {
        "What's locked needs more than the nursery has"
      }
    </h1>
    <p>
      "{words.seedlings(store.outlooks[0].target())} wanted · {words.bags(@sown)} locked · "
      "{words.bags(@bags)} still to sow"
    </p>
  </hgroup>
}

fn verdict(outlooks: [Outlook]) -> Text {
  most = most_missing(outlooks)
  worst = outlooks.filter(outlook => outlook.missing() == most).map(it => "{it.rain.name}")
  if most > 0 and worst.size == outlooks.size {
    "You'll be {words.seedlings(most)} short, whenever the rains come"
  } else if most > 0 {
    "At worst you'll be {words.seedlings(most)} short, with {worst.join(" or ")} rains"
  } else if outlooks.any(outlook => outlook.short() > 0) {
    "With substitutes, you'll have enough whenever the rains come"
  } else {
    "You'll have enough seedlings, whenever the rains come"
  }
}

pub view RainCards(edit chosen: Rain) {
  <div class="rain-cards" role="group" aria-label="Test the plan against">
    for outlook in store.outlooks {
      <button
        class="plain rain-card"
        data-rain={outlook.rain}
        aria-pressed={outlook.rain == @chosen}
        on.click={@chosen = outlook.rain}
      >
        <span class="when">
          <Icon name={icons.cloud_rain}/>
          <strong>"{outlook.rain.label} rains"</strong>
          <span class="date">{locale.date(store.rains.date(outlook.rain))}</span>
        </span>
        <span class="tally">
          <b>{words.number(outlook.own())}</b>
          " of {words.number(outlook.target())} ready"
        </span>
        <Bed outlook={outlook}/>
        <Gaps outlook={outlook}/>
      </button>
    }
  </div>
}

view Gaps(outlook: Outlook) {
  <span class="gaps">
    if outlook.short() == 0 { <span class="own">"Every target met"</span> }
    if outlook.substituted() > 0 {
      <span class="substitute">
        {words.counted(outlook.substituted(), "substitute", "substitutes")}
      </span>
    }
    if outlook.missing() > 0 {
      <span class="missing">"{words.number(outlook.missing())} short"</span>
    }
  </span>
}

const bags_drawn = 20

// Gaps round up, so a row is only all green if every target is met.
view Bed(outlook: Outlook) {
  live target = max(1, outlook.target())
  live filled = bags_drawn - (outlook.missing() * bags_drawn).ceil_div(@target)
  live own = @filled - (outlook.substituted() * bags_drawn).ceil_div(@target)

  <svg class="bed" viewBox="0 0 320 50" aria-hidden="true">
    for place in 0..bags_drawn {
      <g transform="translate({place * 16 + 8} 34)">
        <path class="drop" d="M{place * 5 % 7} {-33 + place * 7 % 9}l-1.5 5"/>
        if place < @filled {
          <g
            class="seedling"
            class.substitute={place >= @own}
            transform="scale({if place % 2 == 0 { 1 } else { -1 }} {0.85 + F64(place * 7 % 5) * 0.07})"
          >
            <path d="M-.6 0v-8C-5-8-7-11-7-15c4 0 6 2 6.4 4.5V-14C-.6-19 2-22 7-22c0 5-2 8-6.4 8.5V0z"/>
          </g>
        }
        <path class="bag" class.bare={place >= @filled} d="M-6 0h12l-1 15h-10z"/>
      </g>
    }
  </svg>
}
