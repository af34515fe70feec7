// The second step: loading the cart.
import icons { Icon }
import ./cart_panel { CartPanel }
import ./catalog { Product }
import ./job_board { JobBoard }
import ./ranked_list { RankedList }
import ./store
import ./suggestion_dialog { SuggestionDialog }

pub view KitScreen() {
  var is_suggesting = false
  var pointed_at: Product? = none

  // A row that's picked goes from under the pointer without saying that the pointer has left.
  task end_preview {
    restart on store.cart

    @pointed_at = none
  }

  task end_suggesting {
    run while store.work.is_empty()

    @is_suggesting = false
  }

  if store.work.is_empty() {
    <div class="empty">
      <h1>"There's nothing to clean yet"</h1>
      <p>
        "A job is one kind of dirt on one surface. Add some, and the products will be ranked here."
      </p>
      <a class="button primary" href="?step=rooms">"Describe the rooms"</a>
    </div>
  } else {
    <CartPanel>
      <button
        class="ghost"
        disabled={store.cart.is_empty()}
        on.click={store.change(it => it.load_cart([]))}
      >
        "Empty the cart"
      </button>
      <button
        class="primary"
        disabled={store.smallest_kit.is_empty()}
        on.click={@is_suggesting = true}
      >
        <Icon name={icons.sparkles}/>"Suggest a kit"
      </button>
    </CartPanel>
    if @is_suggesting { <SuggestionDialog on.close={@is_suggesting = false}/> }
    <div class="workbench">
      <RankedList preview={edit @pointed_at}/>
      <JobBoard preview={@pointed_at}/>
    </div>
  }
}
