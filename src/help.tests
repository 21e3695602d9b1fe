import ./app { App }
import ./samples { plan_of }
import ./view

// Returns the words inside the help's frame after these keys, with single spaces between them.
fn page(scrolling: Str = "", rows: Int = 24) -> Text {
  var app = App.new(plan_of([0], [0])), session = ui.Session.new((80, rows))
  session.send_keys("?{scrolling}")
  frame = session.render((edit provider) => with ui.View = edit provider { view.show(edit app) })
  inside =
    frame.text().lines().filter_map(line => line.split_text("│").get(1).map(part => "{part}"))
  inside.join(" ").replace("┃", " ").words().list().join(" ")
}

test "every term and every key is shown in full" {
  for (name, meaning) in terms + keys {
    expect page().contains("{name} {meaning}".words().list().join(" "))
  }
}

test "scrolling down shows every key for designing in full, even on a short screen" {
  end = page("\x1b[B".repeat(30), rows: each(24, 16))
  for (name, meaning) in design_keys { expect end.contains("{name} {meaning}") }
}

test "the help says that roughness counts the joins, and which way inward is" {
  expect page().contains("including the joins with the old track")
  expect page().contains("Inward is toward the center where versines are positive")
  expect page().contains("and away from it where they're negative")
}
