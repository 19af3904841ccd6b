fn slips_in(presses: Str, tune: Str) -> Int { count(contour.read(presses), contour.read(tune)) }

fn marks_for(presses: Str, tune: Str) -> Text {
  explain(contour.read(presses), contour.read(tune)).map(mark => mark.name).join(" ")
}

test "remembering more or less than was entered is no slip" {
  expect slips_in(each("", "SU", "SUUSD", "SUUSDUUUU"), "SUUSD") == 0
}

test "slips of different kinds add up" {
  expect slips_in("DUUSDDDSUUSUDS", "SUUSDDDDSUUSDS") == 3
  expect slips_in("UUUU", "DDDDDDD") == 4
}

test "each kind of slip is found where it was made" {
  expect marks_for("UDUUD", "UDSUDS") == "right right wrong right right"
  expect marks_for("UDUDS", "UDSUDS") == "right right missing right right right"
  expect marks_for("UDDSUD", "UDSUDS") == "right right extra right right right"
}

test "as many slips are explained as are counted" (presses: List<Step>, tune: List<Step>) {
  (pressed, entered) = (presses[..min(presses.size, 60)], tune[..min(tune.size, 39)])
  expect explain(pressed, entered).count(mark => mark is not :right) == count(pressed, entered)
}
