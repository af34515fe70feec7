// The products that aren't on the cart, with the most useful first.
import icons { Icon }
import ./bottle { Bottle }
import ./catalog { Product }
import ./product_dialog
import ./ranking { Candidate }
import ./store
import ./wording { job_count }

// A short list keeps the cart in sight while picking.
const shown_at_first = 6

live ranked = ranking.rank(store.cart, store.offered, store.work)

// `preview` is set to the product that the pointer or the focus is on.
pub view RankedList(edit preview: Product?) {
  var shows_all = false

  <section aria-label="Products" tabindex="-1">
    <hgroup>
      <h2>"Pick a bottle"</h2>
      <p>"Most uncovered jobs first, then lowest cost once diluted."</p>
    </hgroup>
    if @ranked.helpful.is_empty() {
      <div class="empty">
        <p>"No other bottle would cover another job."</p>
        <a class="button primary" href="?step=cards">
          "See the room cards"<Icon name={icons.arrow_right}/>
        </a>
      </div>
    }
    <ol class="helpful">
      for at, candidate in @ranked.helpful
          if @shows_all or at < shown_at_first
          key candidate.product {
        <CandidateRow
          candidate={candidate}
          on.pointerenter={@preview = candidate.product}
          on.focusin={@preview = candidate.product}
          on.pointerleave={@preview = none}
          on.focusout={@preview = none}
        />
      }
    </ol>
    if @ranked.helpful.size > shown_at_first {
      <button class="ghost" on.click={@shows_all = not @shows_all}>
        if @shows_all { "Show fewer" } else { "Show {@ranked.helpful.size - shown_at_first} more" }
      </button>
    }
    <SetAside title="Would do damage" products={@ranked.harmful.map(it => it.product)}/>
    <SetAside
      title="Nothing left for them to clean"
      products={@ranked.needless.map(it => it.product)}
    />
    <SetAside title="Ruled out" products={Product.all.filter(it => store.ruled_out.has(it))}/>
  </section>
}

view CandidateRow(candidate: Candidate, ...li) {
  product = candidate.product

  <li class="candidate" ...>
    <span class="picture"><Bottle product={product}/></span>
    <div class="about">
      <button class="plain title" on.click={product_dialog.show(product)}>{product.title}</button>
      <small class="muted">{product.kind}</small>
      if candidate.barred > 0 {
        <small class="barred">
          <Icon name={icons.ban}/>"Unsafe for {candidate.barred.with_commas()} more"
        </small>
      }
    </div>
    <div class="figures">
      <strong class="gain">"+{job_count(candidate.gain)}"</strong>
      <small class="muted cost">"{wording.liter_cost(product)} a liter"</small>
    </div>
    <button aria-label="Pick {product.title}" on.click={store.change(it => it.pick(product))}>
      "Pick"
    </button>
  </li>
}

view SetAside(title: Str, products: [Product]) {
  if not products.is_empty() {
    <details>
      <summary>"{title} ({products.size})"</summary>
      <div class="set-aside">
        for product in products {
          <button class="plain" on.click={product_dialog.show(product)}>
            <Bottle product={product}/>{product.title}
          </button>
        }
      </div>
    </details>
  }
}
