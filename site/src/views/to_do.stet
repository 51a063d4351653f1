// This week's jobs, and the things that need an answer before the plan can be trusted.
import icons { Icon }
import ../rules/jobs { CisternJob, Job }
import ../rules/schedule { Listing }
import ../sections
import ../store
import ../words
import ./batch_dialog

pub view ToDo() {
  live cistern_jobs = jobs.due_at_cistern(store.plan)

  <section class="panel to-do" tabindex="-1">
    <h2>"To do, week of {words.week(store.this_week)}"</h2>
    if store.due.is_empty() and @cistern_jobs.is_empty() {
      <p class="muted">"There's nothing to sow or count."</p>
    } else {
      <ul>
        for i, job in @cistern_jobs key i { <CisternItem job={job}/> }
        for i, job in store.due key i { <JobItem job={job}/> }
      </ul>
    }
    <button class="link" on.click={batch_dialog.open(none)}>"Record another sowing"</button>
  </section>
}

view JobItem(job: Job) {
  live batch = job.listing.batch
  live bags = "{words.bags(job.bags)} of {@batch.species.name}"
  live sown_in = "Sown in the week of {words.week(@batch.week)}"

  <li>
    match job.task {
      :sow => {
        <Icon name={icons.sprout}/>
        <Caption
          title={
            if words.rows(@batch) is some(rows) { "Sow {@bags}, in {rows}" } else { "Sow {@bags}" }
          }
          detail={
            if @batch.week == store.this_week {
              "This week"
            } else {
              "Not until the week of {words.week(@batch.week)}"
            }
          }
        />
        <BatchButton listing={job.listing}/>
      }
      :count => {
        <Icon name={icons.tally_5}/>
        if job.dry_week is some(week) {
          <Caption
            title="Count what's alive in {@bags}"
            detail="{@sown_in}, and short of water in the week of {words.week(week)}"
          />
        } else {
          <Caption title="Count sprouts in {@bags}" detail={@sown_in}/>
        }
        <BatchButton listing={job.listing}/>
      }
      :throw_out => {
        <Icon name={icons.trash_2}/>
        <Caption
          title="Clear away {@bags}"
          detail="{@sown_in}. It's too old, so the plan gives it no water or room"
        />
      }
    }
  </li>
}

view CisternItem(job: CisternJob) {
  <li class="cistern-job">
    match job {
      :put_in(amount) => {
        <Icon name={icons.arrow_down_to_line}/>
        <Caption
          title="Put {words.amount(:water, amount)} in the cistern"
          detail="The well has that to spare this week"
        />
      }
      :draw(amount) => {
        <Icon name={icons.arrow_up_from_line}/>
        <Caption
          title="Draw {words.amount(:water, amount)} from the cistern"
          detail="The well won't be enough this week"
        />
      }
      :take_reading(last_week) => {
        <Icon name={icons.ruler}/>
        <Caption
          title="Read the cistern"
          detail="Its latest reading is of {words.week(last_week)}"
        />
        <button class="small" aria-label="Enter a reading" on.click={go_to_reading()}>
          "Enter"
        </button>
      }
    }
  </li>
}

fn go_to_reading() {
  sections.show(:season)
  Window.focus("cistern-level")
}

view Caption(title: Str, detail: Str) {
  <div><span>{title}</span><small>{detail}</small></div>
}

pub view BatchButton(listing: Listing) {
  live verb = if not listing.is_locked() {
    "Lock"
  } else if listing.batch.count is none {
    "Count"
  } else {
    "Recount"
  }

  <button
    class="small"
    aria-label="{@verb} {words.batch_name(listing.batch)}"
    on.click={batch_dialog.open(listing)}
  >
    {@verb}
  </button>
}

pub view Overdue() {
  live batches = store.nursery.overdue(store.this_week)

  if not @batches.is_empty() {
    <section class="panel overdue">
      <hgroup>
        <h2>"Did you sow these?"</h2>
        <p>"Their weeks have gone by. The plan doesn't count them until you lock them."</p>
      </hgroup>
      <ul>
        for i, batch in @batches key i {
          <li>
            <Caption
              title="{words.bags(batch.bags)} of {batch.species.name}"
              detail="Proposed for the week of {words.week(batch.week)}"
            />
            <BatchButton listing={Listing { batch }}/>
          </li>
        }
      </ul>
      <button on.click={store.apply(:forget_overdue, "Noted.")}>"No, these weren't sown"</button>
    </section>
  }
}

// Only locked batches can bring this about, as when the well turns out weaker than was thought.
pub view Overfull() {
  for excess in store.excesses {
    <p class="alert danger overfull" role="alert">
      "Locked batches need up to {words.number(excess.amount)} {excess.resource.unit} more than "
      match excess.resource {
        :water => if store.has_cistern { "the well and the cistern give" } else { "the well gives" }
        :beds => "the beds have"
      }
      ", in {words.week_range(excess.first_week, excess.last_week)}. "
      "The plan adds nothing to a week that's overfull."
    </p>
  }
}

pub view DrySpell() {
  live uncounted = store.due.count(job => job.dry_week is not none)
  live had_cistern =
    store.due.any(job => job.dry_week is some(week) and store.cistern.exists_in(week))

  if @uncounted > 0 {
    <p class="alert warning dry-spell" role="alert">
      "These figures may be too high. "
      if @had_cistern { "The well and the cistern have" } else { "The well has" }
      " run short, so count "
      "{words.counted(@uncounted, "batch", "batches")} on the to-do list."
    </p>
  }
}
