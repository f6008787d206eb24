// The analyst's themes, and the excerpts that she has filed under them.
//
// The themes are kept in reading order, each with its depth, and are known by their positions. A
// *branch* is a theme and the deeper ones that follow it. So no theme can lie beneath itself, and
// no excerpt can name a theme that's gone.
import json { Json }
import ./prose { Span }

pub table Stance | label: Str {
  support        | "supports"
  oppose         | "opposes"
  neutral        | "neutral"
}

pub Stance is Json

// A place in the response at that position. It holds no text, so it can't differ from the original.
pub data Passage { response: Size, span: Span }

pub data Excerpt { passage: Passage, stance: Stance, is_quoted: Bool = false }

pub data Theme { title: Text, depth: Size, excerpts: List<Excerpt> = [] }

pub type Outline { pub readonly themes: List<Theme> = [] }
  claim is_nested(@themes)

// Every theme below the top level has a parent.
spec fn is_nested(themes: [Theme]) -> Bool {
  (themes.size == 0 or themes[0].depth == 0)
    and every at in 1..themes.size { themes[at].depth <= themes[at - 1].depth + 1 }
}

// The theme at `at` is the one at `top`, or lies beneath it at any depth.
pub spec fn is_within(themes: [Theme], at: Int, top: Int) -> Bool {
  0 <= top <= at < themes.size
    and every below in (top + 1)..=at { themes[below].depth > themes[top].depth }
}

spec fn times_filed(themes: [Theme], excerpt: Excerpt) -> Int {
  themes.sum(theme => theme.excerpts.count_of(excerpt))
}

// No excerpt was lost, added or changed.
spec fn has_same_excerpts(after: [Theme], before: [Theme]) -> Bool {
  every excerpt: Excerpt { times_filed(after, excerpt) == times_filed(before, excerpt) }
}

pub table Refusal | message: Str {
  inside_itself   | "A theme can't go inside itself."
  not_empty       | "Only an empty theme can be deleted. Merge this one into another instead."
}

pub fn Outline.new() -> Outline { Outline {} }

// Returns none if a theme is too deep to have a parent.
pub fn Outline.from_themes(take themes: List<Theme>) -> Outline? {
  claim (result is not none) == is_nested(old themes)
  claim if result is some(made) { made.themes == old themes }

  for at, theme in themes {
    if theme.depth > (if at == 0 { 0 } else { themes[at - 1].depth + 1 }) { return none }
  }

  Outline { themes }
}

// Returns the position just past the branch that starts at `at`.
fn branch_end(themes: [Theme], at: Size) -> Size {
  require at < themes.size

  claim at < result <= themes.size
  claim every below in (at + 1)..result { themes[below].depth > themes[at].depth }
  claim result == themes.size or themes[result].depth <= themes[at].depth

  var end = at + 1
  while end < themes.size and themes[end].depth > themes[at].depth { end += 1 }
  end
}

// Returns the position and the depth for a last child of `parent`, or for a last top-level theme.
fn last_place_under(themes: [Theme], parent: Size?) -> (Size, Size) {
  at = parent else return (themes.size, 0)
  (branch_end(themes, at), themes[at].depth + 1)
}

pub fn Outline.branch(self, at: Size) -> [Theme] {
  claim result == @themes[at..(at + result.size)]
  claim every other: Int {
    is_within(@themes, other, at) == (at <= other < at + result.size)
  }

  @themes[at..branch_end(@themes, at)]
}

pub fn Outline.parent(self, at: Size) -> Size? {
  @themes[..at].find_last_where(theme => theme.depth < @themes[at].depth)
}

// Returns a theme's title after those of the themes above it.
pub fn Outline.path(self, at: Size) -> Text {
  above = @parent(at) else return @themes[at].title
  "{@path(above)} › {@themes[at].title}"
}

// Returns the new theme's position.
pub fn Outline.add(edit self, title: Str, parent: Size?) -> Size {
  claim has_same_excerpts(@themes, old @themes)

  (at, depth) = last_place_under(@themes, parent)
  @themes.insert(at, Theme { title, depth })
  at
}

pub fn Outline.rename(edit self, at: Size, title: Str) {
  claim @themes == (old @themes).with_item_at(at, Theme { ..(old @themes)[at], title })

  @themes[at].title = title
}

pub fn Outline.delete(edit self, at: Size) {
  claim has_same_excerpts(@themes, old @themes)

  if branch_end(@themes, at) > at + 1 or not @themes[at].excerpts.is_empty() {
    fail Refusal.not_empty
  }

  @dissolve(at)
}

// Moves a branch under `parent`, or to the top level, and returns its new position.
pub fn Outline.nest(edit self, at: Size, parent: Size?) -> Size {
  claim has_same_excerpts(@themes, old @themes)

  end = branch_end(@themes, at)
  if parent is some(target) and at <= target < end { fail Refusal.inside_itself }

  others = @themes[..at] + @themes[end..]
  parent_among_others = parent.map(target => if target < at { target } else { target - (end - at) })
  (place, depth) = last_place_under(others, parent_among_others)
  @themes = others[..place] + at_depth(@themes[at..end], depth) + others[place..]
  place
}

// Returns a branch with its first theme at that depth.
fn at_depth(branch: [Theme], depth: Size) -> List<Theme> {
  branch.map(theme => Theme { ..theme, depth: theme.depth - branch[0].depth + depth })
}

// Swaps a branch with the sibling after it, if there is one, and returns its new position.
pub fn Outline.move_down(edit self, at: Size) -> Size {
  claim has_same_excerpts(@themes, old @themes)

  next = branch_end(@themes, at)
  if next == @themes.size or @themes[next].depth != @themes[at].depth { return at }

  end = branch_end(@themes, next)
  @themes = @themes[..at] + @themes[next..end] + @themes[at..next] + @themes[end..]
  at + end - next
}

// Swaps a branch with the sibling before it, if there is one, and returns its new position.
pub fn Outline.move_up(edit self, at: Size) -> Size {
  claim has_same_excerpts(@themes, old @themes)

  depth = @themes[at].depth
  previous = @themes[..at].find_last_where(theme => theme.depth <= depth) else return at
  if @themes[previous].depth != depth { return at }

  _ = @move_down(previous)
  previous
}

// Moves a theme's excerpts and subthemes to `target`, and removes it. Returns the target's new
// position.
pub fn Outline.merge(edit self, at: Size, target: Size) -> Size {
  claim has_same_excerpts(@themes, old @themes)
  claim if succeeds { @themes.size == old @themes.size - 1 }

  size = branch_end(@themes, at) - at
  child = @nest(at, target)
  parent = if target < at { target } else { target - size }
  excerpts = replace(edit @themes[child].excerpts, [])
  @themes[parent].excerpts += excerpts
  @dissolve(child)
  parent
}

// Removes a theme that has no excerpts, and moves its subthemes up a level.
fn Outline.dissolve(edit self, at: Size) {
  require at < @themes.size and @themes[at].excerpts.is_empty()

  claim has_same_excerpts(@themes, old @themes)
  claim @themes.size == old @themes.size - 1

  end = branch_end(@themes, at)
  subthemes = @themes[(at + 1)..end].map(theme => Theme { ..theme, depth: theme.depth - 1 })
  @themes = @themes[..at] + subthemes + @themes[end..]
}

// Moves the excerpts at the `chosen` positions of a theme to a new theme beside it, and returns
// that theme's position.
pub fn Outline.split(edit self, at: Size, chosen: Set<Size>, title: Str) -> Size {
  claim has_same_excerpts(@themes, old @themes)
  claim @themes[at].excerpts == unchosen((old @themes)[at].excerpts, chosen)
  claim @themes.size == old @themes.size + 1 and every index, theme in old @themes {
    index == at or @themes[if index < result { index } else { index + 1 }] == theme
  }

  sibling = branch_end(@themes, at)
  @themes.insert(sibling, Theme { title, depth: @themes[at].depth })
  @move_excerpts(at, chosen, sibling)
  sibling
}

// Moves the excerpts at the `chosen` positions of a theme to `target`.
pub fn Outline.move_excerpts(edit self, at: Size, chosen: Set<Size>, target: Size) {
  claim has_same_excerpts(@themes, old @themes)

  // Just those leave, and since none is lost, they can only have gone to the target.
  claim at == target or @themes[at].excerpts == unchosen((old @themes)[at].excerpts, chosen)
  claim @themes.size == old @themes.size and every index, theme in old @themes {
    index == at or index == target or @themes[index] == theme
  }

  (staying, leaving) = divided(@themes[at].excerpts, chosen)
  @themes[at].excerpts = staying
  @themes[target].excerpts += leaving
}

spec fn unchosen(excerpts: [Excerpt], chosen: Set<Size>) -> [Excerpt] {
  range_list(0, excerpts.size).filter(index => not chosen.has(index)).map(index => excerpts[index])
}

// Returns the excerpts that weren't chosen, and those that were.
fn divided(excerpts: [Excerpt], chosen: Set<Size>) -> (List<Excerpt>, List<Excerpt>) {
  claim result.0 == unchosen(excerpts, chosen)
  claim every excerpt: Excerpt {
    result.0.count_of(excerpt) + result.1.count_of(excerpt) == excerpts.count_of(excerpt)
  }

  var staying = List<Excerpt>(), leaving = List<Excerpt>()
  for index, excerpt in excerpts {
    if chosen.has(index) { leaving.push(excerpt) } else { staying.push(excerpt) }
  }

  (staying, leaving)
}

// Only the theme at `at` has changed, and only in its excerpts.
spec fn differs_only_in_excerpts(after: [Theme], before: [Theme], at: Int) -> Bool {
  after.size == before.size and every index, theme in before {
    after[index].title == theme.title
      and after[index].depth == theme.depth
      and (index == at or after[index].excerpts == theme.excerpts)
  }
}

// Filing a passage again under the same theme replaces its stance. A merge or a move may have left
// it there several times.
pub fn Outline.file(edit self, at: Size, passage: Passage, stance: Stance) {
  spec earlier = (old @themes)[at].excerpts
  claim differs_only_in_excerpts(@themes, old @themes, at)
  claim if earlier.any(excerpt => excerpt.passage == passage) {
    @themes[at].excerpts.size == earlier.size and every index, excerpt in earlier {
      @themes[at].excerpts[index]
        == if excerpt.passage == passage { Excerpt { ..excerpt, stance } } else { excerpt }
    }
  } else {
    @themes[at].excerpts == earlier + [Excerpt { passage, stance, is_quoted: false }]
  }

  // That claim has the code's own two cases, so one slip could be made in both. These name the harm
  // apart from them: the passage is there, and its writer isn't left on both sides.
  claim @themes[at].excerpts.any(excerpt => excerpt.passage == passage and excerpt.stance == stance)
  claim every excerpt in @themes[at].excerpts {
    excerpt.passage != passage or excerpt.stance == stance
  }

  edit excerpts = @themes[at].excerpts
  if not excerpts.any(excerpt => excerpt.passage == passage) {
    return excerpts.push(Excerpt { passage, stance })
  }

  excerpts = excerpts.map(excerpt => {
    if excerpt.passage == passage { Excerpt { ..excerpt, stance } } else { excerpt }
  })
}

// Removes the excerpts at the `chosen` positions of a theme.
pub fn Outline.unfile(edit self, at: Size, chosen: Set<Size>) {
  claim differs_only_in_excerpts(@themes, old @themes, at)
  claim @themes[at].excerpts == unchosen((old @themes)[at].excerpts, chosen)

  @themes[at].excerpts = divided(@themes[at].excerpts, chosen).0
}

pub fn Outline.set_stance(edit self, at: Size, index: Size, stance: Stance) {
  spec earlier = (old @themes)[at].excerpts
  claim differs_only_in_excerpts(@themes, old @themes, at)
  claim @themes[at].excerpts == earlier.with_item_at(index, Excerpt { ..earlier[index], stance })

  @themes[at].excerpts[index].stance = stance
}

pub fn Outline.set_quoted(edit self, at: Size, index: Size, is_quoted: Bool) {
  spec earlier = (old @themes)[at].excerpts
  claim differs_only_in_excerpts(@themes, old @themes, at)
  claim @themes[at].excerpts == earlier.with_item_at(index, Excerpt { ..earlier[index], is_quoted })

  @themes[at].excerpts[index].is_quoted = is_quoted
}
