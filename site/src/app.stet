import widgets/tooltips
import ./views/entry { Entry }
import ./views/log { PossessionLog }
import ./views/masthead { Masthead }
import ./views/pitch { Pitch }

view Page() {
  <main class="dark">
    <Masthead/>
    <Entry/>
    <section class="stage" aria-label="Pitch"><Pitch/></section>
    <PossessionLog/>
    <tooltips.Tooltips/>
  </main>
}
