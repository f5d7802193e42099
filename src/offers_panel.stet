// Every offer, and how it fared on this order.
import extra/term_ui as ui
import extra/tui { Run, Style }
import ./app { App, Standing }
import ./quotes { Quote }
import ./styles
import ./wording

const longest_name = 24

pub fn show(state: App, width: ui.Length, height: ui.Length) {
  name_width = state.standings.map(standing => standing.offer.name.char_count()).max() else 0
  ui.panel("Offers (PgUp and PgDn scroll)", width: width, height: height, () => {
    ui.scroll("offers", takes_focus: false, () => {
      for standing in state.standings {
        offer_row(standing, state.order.quote, min(name_width, longest_name))
      }
    })
  })
}

pub fn scroll_by(rows: Int) { ui.scroll_by("offers", rows) }

fn offer_row(standing: Standing, best: Quote, name_width: Size) {
  (mark, style, verdict): (Str, Style, Text) = match standing.verdict {
    :won(award) => ("WON", styles.saving, wording.win(award))
    :lost(loss) => ("LOST", styles.loss, wording.loss(loss))
    :not_qualified if standing.unlock is none => ("", styles.plain, wording.terms(standing.offer))
    :not_qualified => ("", styles.plain, "")
  }

  var runs: List<Run> = []
  if not verdict.is_empty() { runs.push(Run { text: "{verdict} " }) }
  if standing.unlock is some(unlock) {
    hint_style = if unlock.wins { styles.hint } else { styles.muted }
    runs.push(Run { text: wording.unlock(standing.offer, unlock, best), style: hint_style })
  }

  ui.row(gap: 1, () => {
    ui.label(mark, style: style, width: :fixed(4))
    ui.text(standing.offer.name, style: style, width: :fixed(name_width))
    ui.styled_text(runs, width: :fill)
  })
}
