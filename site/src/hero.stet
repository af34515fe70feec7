// The whole catalog on a shelf, with the few bottles that this building needs picked out.
import icons { Icon }
import ./bottle { Bottle }
import ./building_files
import ./catalog { Product }
import ./examples
import ./product_dialog
import ./store
import ./wording { job_count }

pub view Hero() {
  <section class="hero">
    <div class="pitch">
      <h1>
        "{Product.all.size} bottles in the catalog. "
        if store.smallest_kit.is_empty() {
          <em>"How few do you need?"</em>
        } else {
          <em>"This building needs {store.smallest_kit.size}."</em>
        }
      </h1>
      <p>
        "List each room's surfaces, their usual dirt and what adjoins what. "
        "Then load a cart that cleans it all, and never etches the marble beside the taps."
      </p>
      <div class="row">
        if not store.work.is_empty() {
          <a class="button primary" href="?step=kit">
            "Load the cart"<Icon name={icons.arrow_right}/>
          </a>
        }
        if building_files.is_example {
          <button class="own" on.click={building_files.start_on(examples.empty_building)}>
            "Start my own building"
          </button>
        }
      </div>
    </div>
    <div class="shelves" class.narrowed={not store.work.is_empty()}>
      for at, products in Product.all.chunks(16) key at {
        <div class="shelf">
          for product in products {
            <button
              class="plain place"
              class.needed={store.smallest_kit.has(product)}
              tabindex={if store.smallest_kit.has(product) { 0 } else { -1 }}
              aria-label="About {product.title}"
              data-tip="{product.title}: {product.kind}"
              on.click={product_dialog.show(product)}
            >
              <Bottle product={product}/>
            </button>
          }
        </div>
      }
      if not store.work.is_empty() { <small class="caption">{caption()}</small> }
    </div>
  </section>
}

fn caption() -> Text {
  (total, impossible) = (store.job_total, store.impossible_total)
  if impossible == 0 {
    return "The bottles in color cover every job in {store.site.name}."
  }

  "The bottles in color cover {(total - impossible).with_commas()} of {job_count(total)} in {store.site.name}. "
    + "Nothing on offer is safe for the rest."
}
