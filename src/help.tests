import ./on_screen/lesson { down, screen_after, single_spaced }
import ./samples { left_alone }

// Returns the words inside the help's frame after these keys, without its scroll bar.
fn page(scrolling: Str = "", rows: Int = 24) -> Text {
  screen = screen_after("?{scrolling}", left_alone([0]), rows: rows)
  inside = screen.lines().filter_map(line => line.split_text("│").get(1).map(part => "{part}"))
  single_spaced(inside.join(" ").replace("┃", " "))
}

test "every term and every key is shown in full" {
  for (name, meaning) in terms + keys { expect page().contains(single_spaced("{name} {meaning}")) }
}

test "scrolling down shows every key for designing in full, even on a short screen" {
  end = page(down.repeat(30), rows: each(24, 16))
  for (name, meaning) in design_keys { expect end.contains("{name} {meaning}") }
}

test "the help says that roughness counts the joins, and which way inward is" {
  expect page().contains("including the joins with the old track")
  expect page().contains("Inward is toward the center where versines are positive")
  expect page().contains("and away from it where they're negative")
}
