// A puzzle about walling in a flock of sheep. SPEC.md has the brief.
import ./board { Board }
import ./hills/place { Place }

view Page() {
  <div class="page">
    <header class="masthead"><h1>"The Widest Sheepfold"</h1></header>
    <main><Board hill={Place.raven_scar.hill()}/></main>
  </div>
}
