// The box that lists the winning combination of offers and its rivals.
import extra/term_ui as ui
import ./app { App }
import ./boxes
import ./money { dollars }
import ./styles
import ./wording

pub fn show(edit state: App) {
  boxes.sheet("Combinations", edit state, "Enter or Esc goes back.", (edit form) => {
    ui.scroll("combinations", takes_focus: false, height: :fit, () => {
      ui.text("The winner, and the best that each losing offer can do:")
      for place, quote in form.contenders() {
        style = if place == 0 { styles.saving } else { styles.plain }
        ui.row(gap: 2, () => {
          ui.label(if place == 0 { "WON" } else { "" }, style: style, width: :fixed(3))
          ui.text(wording.combination(quote), style: style, width: :fill)
          ui.label(dollars(quote.total()), style: style)
        })
      }
    })

    if ui.is_pressed(:enter) { form.close_dialog() }
  })
}
