// This week's jobs, and the things that need an answer before the plan can be trusted.
import icons { Icon }
import ../rules/jobs { Job }
import ../rules/schedule { Listing }
import ../store
import ../words
import ./batch_dialog

pub view ToDo() {
  <section class="panel to-do" tabindex="-1">
    <h2>"To do, week of {words.week(store.this_week)}"</h2>
    if store.due.is_empty() {
      <p class="muted">"There's nothing to sow or count."</p>
    } else {
      <ul>
        for i, job in store.due key i { <JobItem job={job}/> }
      </ul>
    }
    <button class="link" on.click={batch_dialog.open(none)}>"Record another sowing"</button>
  </section>
}

view JobItem(job: Job) {
  live batch = job.listing.batch
  live bags = "{words.bags(job.bags)} of {@batch.species.name}"
  live sown_in = "Sown in the week of {words.week(@batch.week)}"

  <li>
    match job.task {
      :sow => {
        <Icon name={icons.sprout}/>
        <Caption
          title="Sow {@bags}"
          detail={
            if @batch.week == store.this_week {
              "This week"
            } else {
              "Not until the week of {words.week(@batch.week)}"
            }
          }
        />
        <BatchButton listing={job.listing}/>
      }
      :count => {
        <Icon name={icons.tally_5}/>
        if job.dry_week is some(week) {
          <Caption
            title="Count what's alive in {@bags}"
            detail="{@sown_in}, and short of water in the week of {words.week(week)}"
          />
        } else {
          <Caption title="Count sprouts in {@bags}" detail={@sown_in}/>
        }
        <BatchButton listing={job.listing}/>
      }
      :throw_out => {
        <Icon name={icons.trash_2}/>
        <Caption
          title="Clear away {@bags}"
          detail="It's too old, so the plan gives it no water or room"
        />
      }
    }
  </li>
}

view Caption(title: Str, detail: Str) {
  <div><span>{title}</span><small>{detail}</small></div>
}

pub view BatchButton(listing: Listing) {
  live verb = if not listing.is_locked() {
    "Lock"
  } else if listing.batch.count is none {
    "Count"
  } else {
    "Recount"
  }

  <button
    class="small"
    aria-label="{@verb} {words.batch_name(listing.batch)}"
    on.click={batch_dialog.open(listing)}
  >
    {@verb}
  </button>
}

pub view Overdue() {
  live batches = store.nursery.overdue(store.this_week)

  if not @batches.is_empty() {
    <section class="panel overdue">
      <hgroup>
        <h2>"Did you sow these?"</h2>
        <p>"Their weeks have gone by. The plan doesn't count them until you lock them."</p>
      </hgroup>
      <ul>
        for i, batch in @batches key i {
          <li>
            <Caption
              title="{words.bags(batch.bags)} of {batch.species.name}"
              detail="Proposed for the week of {words.week(batch.week)}"
            />
            <BatchButton listing={Listing { batch }}/>
          </li>
        }
      </ul>
      <button on.click={store.apply(:forget_overdue, "Noted.")}>"No, these weren't sown"</button>
    </section>
  }
}

// Only locked batches can bring this about, as when the well turns out weaker than was thought.
pub view Overfull() {
  for excess in store.excesses {
    <p class="alert danger overfull" role="alert">
      "Locked batches need up to {words.number(excess.amount)} {excess.resource.unit} more than "
      match excess.resource {
        :water => if store.has_cistern { "the well and the cistern give" } else { "the well gives" }
        :beds => "the beds have"
      }
      ", in {words.week_range(excess.first_week, excess.last_week)}. "
      "The plan adds nothing to a week that's overfull."
    </p>
  }
}

pub view DrySpell() {
  live uncounted = store.due.count(job => job.dry_week is not none)
  live had_cistern =
    store.due.any(job => job.dry_week is some(week) and store.cistern.exists_in(week))

  if @uncounted > 0 {
    <p class="alert warning dry-spell" role="alert">
      "These figures may be too high. "
      if @had_cistern { "The well and the cistern have" } else { "The well has" }
      " run short, so count "
      "{words.counted(@uncounted, "batch", "batches")} on the to-do list."
    </p>
  }
}
