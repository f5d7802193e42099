// order-desk SHOP ORDERS
//
// Reads the shop's file, and shows the order form until the clerk quits.
import cli
import io
import screen_io { ScreenIo }
import system
import terminal
import extra/term_ui as ui
import ./app { App }
import ./archive { Archive }
import ./shop { Shop }
import ./view

// Only the order on the form, returns and voids are written, and only by the archive.
claim never uses files except [
  files.read,
  io.make_folders,
  Archive.save,
  Archive.record_return,
  Archive.void_return,
]

claim never uses Archive.save except [App.save]
claim never uses Archive.record_return except [App.record_return]
claim never uses Archive.void_return except [App.void_return]

// The folder is only made at the start.
claim never uses io.make_folders except [Archive.open]

// Takes phone orders, at the best price that the shop's offers permit.
data Options {
  shop_file: cli.File,  // a JSON file of products and offers
  folder: cli.File,     // the folder that orders are saved in
}

Options is cli.Cli { shop_file as "SHOP", folder as "ORDERS" }

// How long the program has to finish after a signal such as SIGTERM.
const time_to_stop = 5s

// Takes over the terminal, runs the view until it ends, and then puts the terminal back.
fn run_on_screen(store: Shop, take archive: Archive) -> ui.Ending {
  claim never uses Archive.open

  var state = App.new(Frozen.of(store), archive)
  (ending, received) = terminal.full_screen(time_to_stop, screen => with ScreenIo = screen.io() {
    ui.run(edit state, (edit draft, edit provider) => with ui.View = edit provider {
      view.show(edit draft)
    })
  })

  // If a signal stopped the program, it exits by that signal once main has returned.
  if received is some(signal) { Signals.exit_with_signal(signal) }
  ending
}

fn main() -> u8 {
  options = cli.read<Options>("order-desk") catch e { return cli.report(e) }
  source = io.read(options.shop_file.path()) catch e { return io.report(2, "order-desk: {e}") }
  store = Shop.parse(source) catch e {
    return io.report(2, "order-desk: {options.shop_file}: {system.unquoted_line(e.message)}")
  }

  // It's better to learn of a bad folder now than with a customer on the line.
  archive = Archive.open(options.folder.path()) catch e { return io.report(2, "order-desk: {e}") }

  ending = run_on_screen(store, archive) catch e {
    return io.report(1, "order-desk: can't use the terminal: {e}")
  }

  match ending {
    :quit => 0
    :interrupted => 130  // as a shell reports Ctrl-C
  }
}
