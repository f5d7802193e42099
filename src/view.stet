// What the screen shows, and what each key does.
import extra/term_ui as ui
import ./money { dollars }
import ./shop { Shop }

pub fn show(store: Shop) {
  ui.panel(store.name, height: :fill, () => {
    for product in store.products { ui.label("{product.code} {dollars(product.price)}") }
  })

  if ui.is_pressed(:char('q'), mods: :ctrl, help: "quit") { ui.quit() }
  ui.key_help()
}
