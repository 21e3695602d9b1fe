// Typing a versine, and each way of finishing it.
import extra/term_ui as ui
import ../samples { plan_of, practice }
import ../survey_file
import ./lesson {
  click_on, down, end, escape, frame_after, go_to, home, page_down, page_up, proposed_after,
  screen_after, up, wheel_down, wheel_up,
}

test "a typed versine is proposed at Enter" {
  expect screen_after("{down}-79\x7f").contains("Station 1: -7_")
  expect screen_after("{down}-79\x7f\r").contains("\n1 4 -7 -11 -11 0 0")
  expect screen_after("7{escape}") == screen_after("")
}

test "an arrow finishes a typed versine, and each one is undone by itself" {
  (undos, versines) = each(("", [10, 20]), ("u", [10, 15]), ("uu", [2, 15]))
  expect proposed_after("{down}10{down}20\r{undos}", practice())[1..3] == versines
}

test "an arrow refuses what Enter would, and still moves" {
  keys = "{down}12.5{down}"
  expect proposed_after(keys, practice()) == practice().proposed
  expect screen_after(keys, practice()).contains("has to be a whole number")
  expect ui.highlighted_text(frame_after(keys, practice())).trim().starts_with("2 ")
}

test "an arrow finishes a typed versine even at an end of the survey" {
  expect proposed_after("3{up}4\r", practice())[0] == 4
  expect proposed_after("3{up}4\ru", practice())[0] == 3
  expect proposed_after("{end}3{down}4\ru", practice())[20] == 3
}

test "every way of choosing a station first does what Enter would" {
  (at, typed) = (each(0, 2, 5), each("7", "7.5", "7\x7f"))
  ways: List<Text> = [up, down, home, end, page_up, page_down, wheel_up, wheel_down, click_on(4)]
  way = each(ways)

  // At an end the wheel chooses no other station, and she goes on typing.
  same_as: Text = if (at == 0 and way == wheel_up) or (at == 5 and way == wheel_down) {
    ""
  } else {
    "\r{way}"
  }

  expect frame_after("{go_to(at)}{typed}{way}").runs()
    == frame_after("{go_to(at)}{typed}{same_as}").runs()
}

test "a click only finishes a typed versine if it's on another station" {
  expect proposed_after("{go_to(3)}1{click_on(3)}0\r", practice())[3..5] == [10, 36]
  expect proposed_after("{go_to(3)}1{click_on(4)}0\r", practice())[3..5] == [1, 0]
}

test "typing the versine that's already proposed leaves nothing to undo" {
  keys = "{go_to(2)}15\r"
  expect screen_after(keys, practice())
    .contains("\n15 mm is already proposed at station 2, so nothing moves.\n")
  expect screen_after("{keys}u", practice()).contains("\nThere's nothing to undo.\n")
}

test "a typed versine that's no number, or too large, is refused" {
  screen = screen_after("{each("-", "1-1", "10000", "99999999999999999999")}\r")
  expect screen.contains("from -9999 to 9999") and screen.contains("\nTotal 32 32 0")
}

test "half a millimeter is refused, and isn't read as ten times as much" {
  screen = screen_after("12{each(".", ",")}5\r")
  expect screen.contains("has to be a whole number") and screen.contains("\nTotal 32 32 0")
}

// Digits have a case of their own, so that they're drawn often.
type Keystroke = digit(u8) | ascii(Printable) | other(Char)
type Printable = u8 where ' ' <= it <= '~'

test "whatever she types for a versine means what it would in a survey" (strokes: List<Keystroke>) {
  var typed = "1"
  for stroke in strokes.first_items(4) {
    char = match stroke {
      :digit(number) => Char('0' + number % 10)
      :ascii(byte) => Char(byte)
      :other(other) => other
    }

    // A control character isn't text, and q is for quitting.
    if not char.is_unsafe_to_print() and char != 'q' { typed.push_char(char) }
  }

  in_survey = survey_file.parse("versine\n{typed}").proposed[0] catch _ { 0 }
  expect screen_after("{typed}\r", plan_of([0], [0])).contains("\nTotal 0 {in_survey} ")
}
