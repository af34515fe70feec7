// The second step: loading the cart.
import ./cart_panel { CartPanel }
import ./ranked_list { RankedList }
import ./store

pub view KitScreen() {
  if store.work.is_empty() {
    <div class="empty">
      <h1>"There's nothing to clean yet"</h1>
      <p>
        "A job is one kind of dirt on one surface. Add some, and the products will be ranked here."
      </p>
      <a class="button primary" href="?step=rooms">"Describe the rooms"</a>
    </div>
  } else {
    <CartPanel>
      <button
        class="ghost"
        disabled={store.cart.is_empty()}
        on.click={store.change(it => it.load_cart([]))}
      >
        "Empty the cart"
      </button>
    </CartPanel>
    <div class="workbench"><RankedList/></div>
  }
}
