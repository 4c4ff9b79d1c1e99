// A puzzle about walling in a flock of sheep. SPEC.md has the brief.
import widgets/tooltips { Tooltips }
import ./board { Board }
import ./cart { Cart, DraggedSection }
import ./commands
import ./game
import ./goals { Goals }
import ./outcome { Outcome }
import ./tools { Tools }

view Page() {
  <div class="page" on.keydown={commands.hear(event)}>
    <header class="masthead"><h1>"The Widest Sheepfold"</h1></header>
    <main class="game">
      <Board/>
      <div class="panel">
        <hgroup><h2>{game.place.title}</h2><p>{game.place.advice}</p></hgroup>
        <Goals/>
        <Cart/>
        <Tools/>
        <Outcome/>
      </div>
    </main>
    <DraggedSection/>
    <Tooltips/>
  </div>
}
