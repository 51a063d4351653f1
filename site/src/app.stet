// A sowing planner for a tree nursery that's short of water and shade.
import icons { Icon }
import widgets/dialog
import widgets/shortcuts { Command }
import widgets/tabs
import widgets/toasts
import widgets/tooltips
import ./sections { Section }
import ./store
import ./views/batch_dialog { BatchDialog }
import ./views/batch_table { BatchTable }
import ./views/nursery_menu { MadeUpBatches, NurseryMenu, Welcome }
import ./views/overview { Overview }
import ./views/season_settings { SeasonSettings }
import ./views/species_dialog { SpeciesDialog }
import ./views/species_table { SpeciesTable }

type Shortcut = undo | redo

view Page() {
  var listener = shortcuts.Listener()
  live commands = [
    Command { id: Shortcut.undo, label: "Undo", keys: "mod+z" },
    Command { id: Shortcut.redo, label: "Redo", keys: "mod+shift+z" },
  ]

  <div on.keydown={if @listener.press(event, @commands) is some(shortcut) { run(shortcut) }}>
    <TopBar/>
    <main>
      <tabs.Panel id="sections" class="page">
        <Welcome/>
        <MadeUpBatches/>
        match sections.current {
          :plan => <Overview/>
          :batches => <BatchTable/>
          :species => <SpeciesTable/>
          :season => <SeasonSettings/>
        }
      </tabs.Panel>
    </main>
    <BatchDialog/>
    <SpeciesDialog/>
    <dialog.ConfirmDialog/>
    <toasts.ToastList/>
    <tooltips.Tooltips delay={100ms}/>
  </div>
}

fn run(shortcut: Shortcut) {
  match shortcut {
    :undo => store.undo_change()
    :redo => store.redo_change()
  }
}

view TopBar() {
  <header class="top-bar">
    <span class="title"><img src="/icon.svg" alt="" width="30" height="30"/>"Sowing Plan"</span>
    <tabs.Tabs
      id="sections"
      aria-label="Sections"
      items={Section.all}
      selected={sections.current}
      on.select={sections.show(value)}
    >
      view label(section) { {section.label} }
    </tabs.Tabs>
    <div class="tools">
      <button
        class="ghost icon"
        aria-label="Undo"
        data-tip="Undo"
        disabled={not store.can_undo}
        on.click={run(:undo)}
      >
        <Icon name={icons.undo_2}/>
      </button>
      <button
        class="ghost icon"
        aria-label="Redo"
        data-tip="Redo"
        disabled={not store.can_redo}
        on.click={run(:redo)}
      >
        <Icon name={icons.redo_2}/>
      </button>
      <NurseryMenu/>
    </div>
  </header>
}
