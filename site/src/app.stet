import ./views/masthead { Masthead }
import ./views/pitch { Pitch }

view Page() {
  <main class="dark">
    <Masthead/>
    <section class="stage" aria-label="Pitch"><Pitch/></section>
  </main>
}
