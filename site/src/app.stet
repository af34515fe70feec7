import widgets/tooltips
import ./bottle { Bottle }
import ./hero { Hero }
import ./rooms_screen { RoomsScreen }

view Page() {
  <div class="shell">
    <header>
      <a class="brand" href="/"><Bottle product={:odd_job}/>"Fewest Bottles"</a>
    </header>
    <main><Hero/><RoomsScreen/></main>
    <tooltips.Tooltips/>
  </div>
}
