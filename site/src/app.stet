// A sowing planner for a tree nursery that's short of water and shade.
import widgets/toasts
import widgets/tooltips
import ./views/batch_dialog { BatchDialog }
import ./views/overview { Overview }

view Page() {
  <main class="page"><Overview/></main>
  <BatchDialog/>
  <toasts.ToastList/>
  <tooltips.Tooltips delay={100ms}/>
}
