// Writes an outline with a dash for each level, as in "a -b c".
fn Outline.sketch(self) -> Text {
  @themes.map(theme => "{"-".repeat(theme.depth)}{theme.title}").join(" ")
}

// Returns a -b --c -d e.
fn sample() -> Outline {
  var outline = Outline.new()
  a = outline.add("a", none)
  _ = outline.add("e", none)
  b = outline.add("b", a)
  _ = outline.add("d", a)
  _ = outline.add("c", b)
  outline
}

test "a new theme goes last under its parent" {
  expect sample().sketch() == "a -b --c -d e"
  expect range_of(5).map(at => sample().parent(at)) == [none, 0, 1, 0, none]
  expect sample().branch(1).map(theme => theme.title) == ["b", "c"]
}

fn range_of(size: Size) -> List<Size> { List.filled_by(size, at => at) }

fn nested(at: Size, parent: Size?) -> (Text, Size) {
  var outline = sample()
  place = outline.nest(at, parent)
  (outline.sketch(), place)
}

test "a theme takes its subthemes with it when it's nested" {
  expect nested(1, 4) == ("a -d e -b --c", 3)
  expect nested(0, 4) == ("e -a --b ---c --d", 1)
  expect nested(4, 2) == ("a -b --c ---e -d", 3)
  expect nested(1, 0) == ("a -d -b --c e", 2)
  expect nested(1, none) == ("a -d e b -c", 3)
}

test "a theme can't be nested inside itself" {
  expect nested(0, each(0..4)) fails Refusal.inside_itself
}

test "a theme is reordered only among its siblings" {
  var outline = sample()
  expect outline.move_up(1) == 1 and outline.move_down(3) == 3 and outline.move_down(4) == 4
  expect outline.move_down(1) == 2 and outline.sketch() == "a -d -b --c e"
  expect outline.move_up(4) == 0 and outline.sketch() == "e a -d -b --c"
}

test "a theme that has subthemes can't be deleted" {
  var outline = sample()
  expect outline.delete(1) fails Refusal.not_empty
  outline.delete(2)
  outline.rename(1, "x")
  expect outline.sketch() == "a -x -d e"
}
