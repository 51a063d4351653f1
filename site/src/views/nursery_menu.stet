// What can be done to the nursery as a whole: back it up, open another, or start again.
import browser
import icons { Icon }
import json
import uploads
import widgets/dialog
import widgets/menus { Menu, MenuItem }
import ../rules/example
import ../rules/nursery { Nursery }
import ../sections
import ../store
import ../words

pub view NurseryMenu() {
  var is_opening = false

  <Menu class="ghost">
    view label() { "Nursery" <Icon name={icons.chevron_down}/> }
    <MenuItem on.click={download_backup()}>"Download a backup"</MenuItem>
    <MenuItem on.click={@is_opening = true}>"Open a backup…"</MenuItem>
    <MenuItem on.click={start_empty()}>"Start an empty nursery"</MenuItem>
    <MenuItem on.click={start_over(example.nursery_for(store.today), "Loaded the example.")}>
      "Load the example"
    </MenuItem>
  </Menu>
  if @is_opening { <OpenBackup on.close={@is_opening = false}/> }
}

pub view Welcome() {
  if store.is_unsaved {
    <p class="alert danger" role="alert">
      "This device couldn't save your changes, so they'll go when you leave the page. To keep them, download a backup from the Nursery menu."
    </p>
  } else if store.is_unreadable {
    <p class="alert danger" role="alert">
      "Your saved nursery couldn't be read, so this is the example. If you have a backup, open it from the Nursery menu."
    </p>
  } else if store.is_example {
    <p class="welcome">
      <span>
        <b>"This is an example nursery. "</b>
        "Choose a rain date to test its plan, or count a batch and watch it replan."
      </span>
      <button class="small" on.click={start_empty()}>"Start my own"</button>
    </p>
  }
}

pub view MadeUpBatches() {
  live listings =
    store.listings.filter(it => it.locked_as is some(id) and store.nursery.made_up.has(id))

  if not @listings.is_empty() {
    them = if @listings.size == 1 { "it" } else { "them" }
    <p class="made-up">
      "Made up for the example: "
      for i, listing in @listings key i {
        if i > 0 {
          {if i < @listings.size - 1 { ", " } else { " and " }}
        }
        <b>{words.batch_name(listing.batch)}</b>
      }
      ". The plan counts {them} until you unlock {them}."
    </p>
  }
}

fn download_backup() {
  Files.download(File([json.encode(store.nursery)], "nursery-{store.today}.json"))
}

fn start_empty() {
  start_over(example.empty_nursery(store.today), "Started an empty nursery.")
}

action start_over(nursery: Nursery, done: Text) {
  skip if running

  detail =
    "Its species, batches and counts will go. Undo brings them back until you leave the page."
  if store.is_example
      or await dialog.confirm(
        "Replace this nursery?",
        detail: detail,
        accept: "Replace it",
        is_destructive: true,
      ) {
    store.replace_with(nursery, done)
    sections.show(:plan)
  }
}

view OpenBackup(on.close) {
  var has_failed = false

  action open(file: File) {
    skip if running

    text = await Files.read_text(file)
    nursery = json.try_decode<Nursery>(text else "") else {
      @has_failed = true
      return
    }

    store.replace_with(nursery, "Opened the backup.")
    await on.close()
  }

  <dialog.Dialog aria-label="Open a backup" class="stack" on.close={on.close()}>
    <h2>"Open a backup"</h2>
    <p>"It takes the place of the nursery that's here now."</p>
    <uploads.DropZone class="empty" on.files={for file in value { open(file) }}>
      <uploads.FileButton
        accept=".json"
        multiple={false}
        on.files={for file in value { open(file) }}
      >
        "Choose a file"
      </uploads.FileButton>
      <p>"or drop one here"</p>
    </uploads.DropZone>
    if @has_failed {
      <p class="alert danger" role="alert">
        "That isn't a backup from this page, or it's damaged. Nothing has changed."
      </p>
    }
    <button on.click={on.close()}>"Cancel"</button>
  </dialog.Dialog>
}
