import widgets/tooltips
import ./bottle { Bottle }
import ./hero { Hero }

view Page() {
  <div class="shell">
    <header>
      <a class="brand" href="/"><Bottle product={:odd_job}/>"Fewest Bottles"</a>
    </header>
    <main><Hero/></main>
    <tooltips.Tooltips/>
  </div>
}
