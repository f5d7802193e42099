// The state of the form, and what the clerk can do to it. This module knows nothing about the
// screen.
part app_look_up, app_returns, app_voids

import io
import unicode
import uuid
import ./archive { Archive, Attempt, FileProblem, Findings, FolderProblem, RetryProblem }
import ./carts { Change }
import ./entries { Entry }
import ./finder
import ./ledgers { Damaged, Filed, Overtaken }
import ./money { Usd, dollars }
import ./offers { Offer }
import ./orders { Order }
import ./products { Code }
import ./quotes { Quote }
import ./receipts { Heading, Receipt, Return }
import ./return_drafts { Draft }
import ./shop { Shop }
import ./unlocks { Unlock }
import ./verdicts { Verdict }

pub data Standing { offer: Offer, verdict: Verdict, unlock: Unlock? }

// What happens once the order is discarded.
pub type Sequel = new_order | quit

// The box that's open over the form, with all the state that ends when it closes.
pub type Dialog =
  | save
  | compare
  | discard(Sequel)
  | look_up(Listing?)
  | receipt(Filed)
  | return_box(Returning)
  | drop_return(Returning, is_quitting: Bool)
  | choose_void(Choosing)
  | confirm_void(Voiding)

const half_typed = "Enter or clear the line that you're typing first."

pub type App {
  archive: Archive,

  // The form.
  pub readonly order: Order,
  pub readonly standings: List<Standing> = [],  // the winners, then the losers, then the rest
  pub typed: Text = "",
  pub selected: Size = 0,  // a position in the cart's codes

  // A box's widgets edit its state in place. To change boxes, use open_dialog or close_dialog,
  // which clear both messages.
  pub dialog: Dialog? = none,
  pub warning: Text = "",
  pub readonly notice: Text = "",  // what a box has just done

  // These two fields outlast their boxes, until the next order is started. Opening a saved order
  // also clears `sought`.
  pub customer: Text = "",
  pub sought: Text = "",  // an order's number, or part of a customer's name

  // These last from one try at saving the order to the next, so that it can't be saved twice.
  order_id: Text? = none,
  pub readonly attempt: Attempt? = none,
}
  // Nothing that the clerk does makes the form forget a number.
  claim every method { @archive.highest >= old @archive.highest }

pub fn App.new(store: Frozen<Shop>, take archive: Archive) -> App {
  order = Order.new(store)
  App { archive, standings: standings_in(order), order }
}

// Clears the form for the next order.
pub fn App.start_over(edit self) { self = App.new(@order.store, @archive) }

// Returns whether the form can be dropped without asking. After a failed save it can't, even if its
// lines are gone, since the order may be on file.
pub fn App.is_blank(self) -> Bool { @order.cart.is_empty() and @attempt is none }

// Enters the line that's been typed. One that's refused stays, to be corrected.
pub fn App.submit(edit self) {
  if @typed.is_blank() { return @typed.clear() }
  entry = Entry.parse(@typed) catch e { return @warn(e.message) }
  if @enter(entry) { @typed.clear() }
}

// Replaces what's been typed with the code that matches it best, ready for a quantity.
pub fn App.complete(edit self) {
  matches = finder.matches(@order.store, @typed)
  if matches.first() is some(product) { (@typed, @warning) = ("{product.code} ", "") }
}

pub fn App.selected_code(self) -> Code? { @order.cart.codes().get(@selected) }

pub fn App.change_selected(edit self, change: Change) {
  code = @selected_code() else return
  _ = @enter(Entry { code, change })
}

pub fn App.remove_selected(edit self) {
  code = @selected_code() else return
  @change_selected(if @order.cart.quantities.get(code) is some(quantity) { -quantity } else { -1 })
}

// Returns the winning combination, and then the best one for each offer that lost, cheapest first.
pub fn App.contenders(self) -> List<Quote> {
  var quotes: List<Quote> = [@order.quote]
  for standing in @standings {
    if standing.verdict is :lost(loss) { quotes.push_unique(loss.rival) }
  }

  quotes.sorted_by(quote => quote.total())
}

pub fn App.open_dialog(edit self, take dialog: Dialog) {
  @close_dialog()
  @dialog = dialog
}

pub fn App.close_dialog(edit self) { (@dialog, @warning, @notice) = (none, "", "") }

pub fn App.ask_to_save(edit self) {
  // Saving now would leave out a line that the clerk may think is in the order.
  if not @typed.is_blank() { return @warn(half_typed) }
  if @order.quote.lines.is_empty() { return @warn("There's nothing to save yet.") }
  @open_dialog(:save)
}

// Saves the order and starts a new one. If it can't be saved, it stays as it is.
pub fn App.save(edit self) {
  claim before Archive.save(_, receipt, _, _) { receipt.records(old @order.quote) }
  claim Archive.save.calls.size == 1
  claim Archive.save returned _ or identical(@order, old @order)
  claim Archive.save returned _ or @customer == old @customer

  id = @order_id else new_id()
  @order_id = id
  receipt =
    Receipt.of(@order.quote, Heading { id, customer: @customer.trim(), saved_at: Clock.now() })
  filed = @archive.save(receipt, edit @attempt) catch e {
    return @warn(match e {
      FolderProblem(problem) => "{problem}\nYou can save again once it's back."
      RetryProblem(problem) => "{problem}"
      io.Error(problem) => "The order may not be saved: {problem}. It's safe to try again."
    })
  }

  @start_over()
  @open_dialog(:receipt(filed))
}

fn new_id() -> Text { "{uuid.v4(Random.bytes(16))}" }

fn is_whole_number(typed: Str) -> Bool {
  digits = typed.strip_prefix("-") else typed.trim_prefix("+")
  not digits.is_empty() and digits.bytes.all(byte => byte.is_digit())
}

fn parse_number(typed: Str) -> Size? { Size.of(try typed.to_int()) }

fn App.enter(edit self, entry: Entry) -> Bool {
  @order.enter(entry) catch e {
    @warn(e.message)
    return false
  }

  @warning.clear()
  codes = @order.cart.codes()
  @selected = codes.find(entry.code) else min(@selected, max(codes.size - 1, 0))
  @standings = standings_in(@order)
  true
}

fn standings_in(order: Order) -> List<Standing> {
  start = Quote.at_list_price(order.store, order.cart)
  standings = order.store.offers.map(offer => {
    verdict = verdicts.judge(offer, order.store.offers, start, order.quote)
    unlock = if start.lines.is_empty() {
      none
    } else {
      unlocks.suggest(order.store, order.cart, order.quote, offer)
    }

    Standing { offer, verdict, unlock }
  })

  standings.sorted_by(standing => standing.rank())
}

// Of the offers that the order doesn't qualify for, the cheapest to unlock comes first.
fn Standing.rank(self) -> (Int, Usd) {
  match @verdict {
    :won(_) => (0, 0)
    :lost(_) => (1, 0)
    :not_qualified => if @unlock is some(unlock) and unlock.wins {
      (2, unlock.total)
    } else {
      (3, 0)
    }
  }
}

fn App.warn(edit self, message: Str) { @warning = message }
