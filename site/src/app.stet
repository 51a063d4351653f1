// A sowing planner for a tree nursery that's short of water and shade.
import widgets/tooltips
import ./views/overview { Overview }

view Page() {
  <main class="page"><Overview/></main>
  <tooltips.Tooltips delay={100ms}/>
}
