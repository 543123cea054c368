import widgets/tooltips
import ./views/entry { Entry }
import ./state/sorting
import ./views/controls { Controls }
import ./views/shape_rows { ShapeRows }
import ./views/log { PossessionLog }
import ./views/masthead { Masthead }
import ./views/pitch { Pitch }

view Page() {
  <main class="dark">
    <Masthead/>
    <Entry/>
    <section class="stage" aria-label="Pitch"><Pitch/><Controls/></section>
    <section class="panel findings" aria-label="Findings">
      if sorting.is_sorted { <ShapeRows/> }
    </section>
    <PossessionLog/>
    <tooltips.Tooltips/>
  </main>
}
