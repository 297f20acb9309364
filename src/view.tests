// A Session runs the view with no terminal.

// Returns the text on the screen after these keys are typed.
fn screen_after(keys: Str) -> Text {
  var app = App.new(["One\ntwo", "Three"], 0), session = ui.Session.new((80, 24))
  session.send_keys(keys)
  frame = session.render((edit provider) => with ui.View = edit provider { show(edit app) })
  frame.text()
}

test "a page is shown with its lines numbered" {
  screen = screen_after("")
  expect screen.contains("page 1 of 2") and screen.contains("1 One") and screen.contains("2 two")
}

test "Enter turns the page, and the first follows the last" {
  expect screen_after("\r").contains("1 Three")
  expect screen_after("\r\r").contains("1 One")
}
