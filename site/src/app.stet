// A sowing planner for a tree nursery that's short of water and shade.
import widgets/dialog
import widgets/tabs
import widgets/toasts
import widgets/tooltips
import ./sections { Section }
import ./views/batch_dialog { BatchDialog }
import ./views/batch_table { BatchTable }
import ./views/overview { Overview }
import ./views/season_settings { SeasonSettings }
import ./views/species_dialog { SpeciesDialog }
import ./views/species_table { SpeciesTable }

view Page() {
  <div>
    <TopBar/>
    <main>
      <tabs.Panel id="sections" class="page">
        match sections.current {
          :plan => <Overview/>
          :batches => <BatchTable/>
          :species => <SpeciesTable/>
          :season => <SeasonSettings/>
        }
      </tabs.Panel>
    </main>
    <BatchDialog/>
    <SpeciesDialog/>
    <dialog.ConfirmDialog/>
    <toasts.ToastList/>
    <tooltips.Tooltips delay={100ms}/>
  </div>
}

view TopBar() {
  <header class="top-bar">
    <span class="title"><img src="/icon.svg" alt="" width="30" height="30"/>"Sowing Plan"</span>
    <tabs.Tabs
      id="sections"
      aria-label="Sections"
      items={Section.all}
      selected={sections.current}
      on.select={sections.show(value)}
    >
      view label(section) { {section.label} }
    </tabs.Tabs>
  </header>
}
