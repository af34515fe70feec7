import icons { Icon }
import router
import site
import widgets/dialog
import widgets/toasts
import widgets/tooltips
import ./bottle { Bottle }
import ./building_files { UnreadableNotice }
import ./cards_screen { CardsScreen }
import ./catalog_screen { CatalogScreen }
import ./hero { Hero }
import ./kit_screen { KitScreen }
import ./order_screen { OrderScreen }
import ./product_dialog { ProductDialog }
import ./rooms_screen { RoomsScreen }
import ./undo_buttons { UndoButtons }

// The step is in the query and not the path, so the site works from any folder of any file server.
const config = site.Config { base: "./" }

table Step | label: Str | icon: icons.Drawing {
  rooms    | "Rooms"    | icons.door_open
  kit      | "Kit"      | icons.spray_can
  cards    | "Cards"    | icons.clipboard_list
  order    | "Order"    | icons.receipt_text
  catalog  | "Catalog"  | icons.book_open
}

live step = Step.from_name(router.query("step") else "") else :rooms

view Page() {
  task start_at_the_top {
    restart on @step

    Window.scroll_to("top")
  }

  <div class="shell" id="top" on.keydown={undo_buttons.press(event)}>
    <title>"{@step.label} · Fewest Bottles on the Cart"</title>
    <header>
      <a class="brand" href="?step=rooms"><Bottle product={:fizz}/>"Fewest Bottles"</a>
      <nav>
        for each in Step.all {
          <a href="?step={each.name}" aria-current={if each == @step { "page" }}>
            <Icon name={each.icon}/>{each.label}
          </a>
        }
      </nav>
      <div class="row tools"><UndoButtons/></div>
    </header>
    <main>
      <UnreadableNotice/>
      match @step {
        :rooms => {
          <Hero/>
          <RoomsScreen/>
        }
        :kit => <KitScreen/>
        :cards => <CardsScreen/>
        :order => <OrderScreen/>
        :catalog => <CatalogScreen/>
      }
    </main>
    <ProductDialog/>
    <dialog.ConfirmDialog/>
    <toasts.ToastList/>
    <tooltips.Tooltips/>
  </div>
}
