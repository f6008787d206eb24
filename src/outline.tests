// Writes an outline with a dash for each level, and each excerpt's response, as in "a -b12 c".
fn Outline.sketch(self) -> Text {
  @themes
    .map(theme => {
      filed = theme.excerpts.map(excerpt => "{excerpt.passage.response}").join("")
      "{"-".repeat(theme.depth)}{theme.title}{filed}"
    })
    .join(" ")
}

// Returns a -b --c -d e.
fn sample() -> Outline {
  var outline = Outline.new()
  a = outline.add("a", none)
  _ = outline.add("e", none)
  b = outline.add("b", a)
  _ = outline.add("d", a)
  _ = outline.add("c", b)
  outline
}

test "a new theme goes last under its parent" {
  expect sample().sketch() == "a -b --c -d e"
  expect range_of(5).map(at => sample().parent(at)) == [none, 0, 1, 0, none]
  expect sample().branch(1).map(theme => theme.title) == ["b", "c"]
}

fn range_of(size: Size) -> List<Size> { List.filled_by(size, at => at) }

fn nested(at: Size, parent: Size?) -> (Text, Size) {
  var outline = sample()
  place = outline.nest(at, parent)
  (outline.sketch(), place)
}

test "a theme takes its subthemes with it when it's nested" {
  expect nested(1, 4) == ("a -d e -b --c", 3)
  expect nested(0, 4) == ("e -a --b ---c --d", 1)
  expect nested(4, 2) == ("a -b --c ---e -d", 3)
  expect nested(1, 0) == ("a -d -b --c e", 2)
  expect nested(1, none) == ("a -d e b -c", 3)
}

test "a theme can't be nested inside itself" {
  expect nested(0, each(0..4)) fails Refusal.inside_itself
}

test "a theme is reordered only among its siblings" {
  var outline = sample()
  expect outline.move_up(1) == 1 and outline.move_down(3) == 3 and outline.move_down(4) == 4
  expect outline.move_down(1) == 2 and outline.sketch() == "a -d -b --c e"
  expect outline.move_up(4) == 0 and outline.sketch() == "e a -d -b --c"
}

test "a theme that has subthemes can't be deleted" {
  var outline = sample()
  expect outline.delete(1) fails Refusal.not_empty
  outline.delete(2)
  outline.rename(1, "x")
  expect outline.sketch() == "a -x -d e"
}

fn passage_in(response: Size) -> Passage { Passage { response, span: Span { start: 0, end: 1 } } }

// Returns a1 -b234 --c5 -d e6.
fn filed_sample() -> Outline {
  var outline = sample()
  for (at, response) in [(0, 1), (1, 2), (1, 3), (1, 4), (2, 5), (4, 6)] {
    outline.file(at, passage_in(response), :support)
  }

  outline
}

fn merged(at: Size, target: Size) -> (Text, Size) {
  var outline = filed_sample()
  place = outline.merge(at, target)
  (outline.sketch(), place)
}

test "a merge gives the target the excerpts and the subthemes" {
  expect merged(1, 4) == ("a1 -d e6234 -c5", 2)
  expect merged(1, 0) == ("a1234 -d -c5 e6", 0)
  expect merged(4, 2) == ("a1 -b234 --c56 -d", 2)
  expect merged(1, each(1, 2)) fails Refusal.inside_itself
}

test "a split moves the chosen excerpts to a new sibling" {
  var outline = filed_sample()
  expect outline.split(1, Set.of([0, 2]), "x") == 3
  expect outline.sketch() == "a1 -b3 --c5 -x24 -d e6"
}

test "excerpts can be moved and unfiled, and until then their theme can't be deleted" {
  var outline = filed_sample()
  outline.move_excerpts(1, Set.of([1]), 4)
  expect outline.sketch() == "a1 -b24 --c5 -d e63"
  expect outline.delete(4) fails Refusal.not_empty
  outline.unfile(4, Set.of([0, 1]))
  outline.delete(4)
  expect outline.sketch() == "a1 -b24 --c5 -d"
}

test "filing a passage again changes its stance, and it's still quoted" {
  var outline = filed_sample()
  outline.set_quoted(0, 0, true)
  outline.file(0, passage_in(1), :oppose)
  expect outline.themes[0].excerpts
    == [Excerpt { passage: passage_in(1), stance: :oppose, is_quoted: true }]
}

test "filing a passage again changes both of the filings that a merge brought together" {
  var outline = filed_sample()
  outline.file(3, passage_in(6), :support)
  target = outline.merge(3, 4)
  outline.file(target, passage_in(6), :oppose)
  expect outline.themes[target].excerpts.map(excerpt => excerpt.stance) == [:oppose, :oppose]
}

// The model names each theme by its title, and stores its parent and its excerpts' responses.
type Model { parents: Map<Text, Text?> = Map(), homes: List<Text> = [] }

fn Model.is_within(self, title: Str, top: Str) -> Bool {
  title == top or (@parents[title] is some(parent) and @is_within(parent, top))
}

type Step =
  | add(u8)
  | file(u8)
  | nest(u8, u8)
  | lift(u8)
  | merge(u8, u8)
  | split(u8, u8)
  | up(u8)
  | down(u8)

fn take_step(edit outline: Outline, edit model: Model, step: Step, fresh: Str) {
  titles = outline.themes.map(theme => theme.title)
  size = titles.size
  match step {
    :add(a) => {
      _ = outline.add(fresh, a % size)
      model.parents[fresh] = titles[a % size]
    }
    :file(a) => {
      outline.file(a % size, passage_in(model.homes.size), :oppose)
      model.homes.push(titles[a % size])
    }
    :nest(a, b) | :merge(a, b) if model.is_within(titles[b % size], titles[a % size]) => {
      expect outline.nest(a % size, b % size) fails Refusal.inside_itself
      expect outline.merge(a % size, b % size) fails Refusal.inside_itself
    }
    :nest(a, b) => {
      _ = outline.nest(a % size, b % size)
      model.parents[titles[a % size]] = titles[b % size]
    }
    :lift(a) => {
      _ = outline.nest(a % size, none)
      model.parents[titles[a % size]] = none
    }
    :merge(a, b) => {
      (gone, target) = (titles[a % size], titles[b % size])
      _ = outline.merge(a % size, b % size)
      _ = model.parents.swap_remove(gone)
      for title in model.parents.keys() {
        if model.parents[title] == some(gone) { model.parents[title] = target }
      }

      model.homes = model.homes.map(home => if home == gone { target } else { home })
    }
    :split(a, index) => {
      if outline.themes[a % size].excerpts.get(index % 3) is some(moved) {
        model.homes[moved.passage.response] = fresh
      }

      _ = outline.split(a % size, Set.of([Size(index % 3)]), fresh)
      model.parents[fresh] = model.parents[titles[a % size]]
    }
    :up(a) => _ = outline.move_up(a % size)
    :down(a) => _ = outline.move_down(a % size)
  }
}

test "the outline agrees with a model that stores parents" (steps: List<Step>) {
  var outline = Outline.new(), model = Model {}
  _ = outline.add("first", none)
  model.parents["first"] = none
  for number, step in steps {
    take_step(edit outline, edit model, step, "theme {number}")

    expect outline.themes.size == model.parents.size
    for at, theme in outline.themes {
      expect outline.parent(at).map(parent => outline.themes[parent].title)
        == model.parents[theme.title]
      beneath = outline.branch(at).flat_map(below => copy below.excerpts)
      expect beneath.map(excerpt => excerpt.passage.response).sorted()
        == range_of(model.homes.size)
          .filter(filed => model.is_within(model.homes[filed], theme.title))
    }
  }
}
