// A catalog of spring motors, sorted by what each one would do inside the designer's own toy.
import browser
import widgets/toasts
import widgets/tooltips
import ./filters { Filters }
import ./method { Method }
import ./sheet { Sheet }
import ./shelves { Shelves }
import ./touch { steady_sliders }
import ./toy_form { ToyForm }
import ./track { Track }
import ./tray { Tray }
import ./undo { Undos }

view Page() {
  <header class="masthead">
    <hgroup>
      <h1>"Motors for a Windup Toy"</h1>
      <p>"Describe your toy, and see what sixty made-up clockwork motors would do inside it."</p>
    </hgroup>
    <Tray/>
  </header>
  <main class="bench" on.mount={steady_sliders(element)}>
    <div class="panel sidebar"><ToyForm/></div>
    <section class="panel" aria-label="Track"><Track/></section>
    <section class="panel" aria-label="Catalog">
      <Filters/>
      <Shelves/>
      <Method/>
    </section>
  </main>
  <Sheet/>
  <toasts.ToastList/>
  <Undos/>
  <tooltips.Tooltips/>
}
