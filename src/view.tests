// A Session runs the view with no terminal.
import ./samples

test "the screen lists the products" {
  var session = ui.Session.new((80, 24))
  frame =
    session.render((edit provider) => with ui.View = edit provider { show(samples.coffee_shop()) })
  expect frame.text().contains("KETTLE $59.00")
}
