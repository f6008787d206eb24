// Groups nearly identical letters by the phrases that they share.
//
// A few letters that are mostly the same settle a group's *template*, and every letter that has
// most of that template then joins, however much its writer added. Letters are compared with the
// template and not with each other, so a chain of slightly different ones can't join two campaigns.
// Independent letters may share a stock sentence, so one sentence has to be much of a copy too.
import ./prose
import ./responses { Response }

// People write the same short answer, such as "I am against this proposal", without copying it.
// This many phrases take 13 words.
const min_template_phrases = 10

// A short sentence has at most this many phrases inside it.
const max_short_phrases = prose.max_short_words - prose.phrase_words + 1

// One changed word spoils four phrases, so this allows about one word in ten to differ.
fn is_most_of(part: Size, whole: Size) -> Bool { part * 100 >= whole * 60 }

// Both list positions in order. `also_in` has the responses that have most of this letter's
// template too, but that joined a larger one.
pub data Group { members: List<Size>, also_in: List<Size> }

// A phrase is known by its position in `holders`.
type Index {
  // The different phrases of each response.
  phrases: List<List<Size>> = [],
  // All the phrases of each response, in order.
  texts: List<List<Size>> = [],
  // The responses that have each phrase.
  holders: List<List<Size>> = [],
  // How many of those end a sentence inside it.
  breaks: List<Size> = [],
}

fn Index.new(responses: [Response]) -> Index {
  var index = Index {}, numbers = Map<Text, Size>()
  for at, response in responses {
    var plain = List<Text>(), sentence_of = List<Size>()
    for sentence, span in prose.sentences(response.text) {
      plain.append(prose.plain_words(span.text_in(response.text)))
      sentence_of.grow_to(plain.size, sentence)
    }

    var own = List<Size>(), text = List<Size>()
    for first, phrase in prose.phrases(plain) {
      number = numbers.get_or_insert(phrase, index.holders.size)
      if number == index.holders.size {
        index.holders.push([])
        index.breaks.push(0)
      }

      text.push(number)
      if index.holders[number].last() != some(at) {
        index.holders[number].push(at)
        index.breaks[number] += Int(
          sentence_of[first] != sentence_of[first + prose.phrase_words - 1]
        )
        own.push(number)
      }
    }

    index.phrases.push(own)
    index.texts.push(text)
  }

  index
}

// Returns the responses that are still free and have most of these phrases, with how many each has.
fn Index.holders_of_most(self, phrases: [Size], is_free: [Bool]) -> List<(Size, Size)> {
  claim every (at, _) in result { at < is_free.size and is_free[at] }
  claim result.strictly_sorted((first, second) => first.0 < second.0)

  var shared = List.filled(@phrases.size, 0)
  for phrase in phrases {
    for holder in @holders[phrase] { shared[holder] += 1 }
  }

  var found = List<(Size, Size)>()
  for at, count in shared {
    if is_free[at] and is_most_of(count, phrases.size) { found.push((at, count)) }
  }

  found
}

// The phrases that make a letter. `sentences` has the phrases inside each of its sentences that
// isn't short.
data Template { phrases: List<Size>, sentences: List<Set<Size>> }

// Reads the sentences from the closest copy, but ends them where most responses do, since that copy
// may have lost its punctuation.
fn Index.template_of(self, phrases: [Size], is_free: [Bool]) -> Template {
  (closest, _) = @holders_of_most(phrases, is_free)
      .max_by(((at, shared)) => (shared, -@texts[at].size))
    else panic("its seed has most of it")
  wanted = Set.of(phrases)
  sentences = @texts[closest]
    .split_where(phrase => @breaks[phrase] * 2 >= @holders[phrase].size)
    .map(inside => Set.of(inside).intersection(wanted))

  Template { phrases, sentences: sentences.filter(inside => inside.size > max_short_phrases) }
}

// Says whether a response may have only a stock sentence in common with a letter. `own` is all of
// its phrases, and `shared` of those are the template's.
fn Template.is_stock_in(self, own: [Size], shared: Size) -> Bool {
  if @sentences.size == 1 { return not is_most_of(shared, own.size) }
  if shared * 2 >= own.size { return false }

  // A stock sentence can be most of a template that has others too, as when two replies are alike.
  sent = Set.of(own)
  held = Set.of(@sentences.flat_map(inside => inside.intersection(sent).keys()))
  not held.is_empty() and @sentences.any(inside => inside.has_all(held))
}

// Returns the responses that are still free and are copies of a letter with this template.
fn Index.copies_of(self, template: Template, is_free: [Bool]) -> List<Size> {
  claim every at in result { at < is_free.size and is_free[at] }
  claim result.strictly_sorted((first, second) => first < second)

  @holders_of_most(template.phrases, is_free)
    .filter(((at, shared)) => not template.is_stock_in(@phrases[at], shared))
    .map(((at, _)) => at)
}

// Returns the phrases that more than half of the letters that are nearly identical to `seed` have.
// If they vary so much that those are too few, or would leave the seed out, it returns the seed's.
fn Index.phrases_around(self, seed: Size, is_free: [Bool]) -> List<Size> {
  alike = @holders_of_most(@phrases[seed], is_free)
    .filter(((at, shared)) => is_most_of(shared, @phrases[at].size))
  if alike.size < 2 { return [] }

  var counts = Map<Size, Int>()
  for (at, _) in alike {
    for phrase in @phrases[at] { counts.increment(phrase) }
  }

  common = counts.filter_map((phrase, count) => if count * 2 > alike.size { phrase } else { none })
  in_seed = Set.of(@phrases[seed]).intersection(Set.of(common)).size
  if common.size >= min_template_phrases and is_most_of(in_seed, common.size) { return common }

  @phrases[seed]
}

// Returns the responses that could start a group. Those whose phrases are the most widely shared
// come first, so that a whole letter is tried before a copy of a part of it.
fn Index.seeds(self) -> List<Size> {
  List
    .filled_by(@phrases.size, at => Size(at))
    .filter(at => {
      shared = @phrases[at].count(phrase => @holders[phrase].size > 1)
      shared >= min_template_phrases and is_most_of(shared, @phrases[at].size)
    })
    .sorted_by(at => -@phrases[at].sum(phrase => @holders[phrase].size - 1))
}

fn has_two_respondents(members: [Size], responses: [Response]) -> Bool {
  members.any(at => responses[at].respondent != responses[members[0]].respondent)
}

// Returns the template of each letter, with the letter that has the most copies first.
fn Index.templates(self, responses: [Response], take is_free: List<Bool>) -> List<Template> {
  var found = List<(Template, Size)>()
  for seed in @seeds() {
    if not is_free[seed] { continue }

    phrases = @phrases_around(seed, is_free)
    if phrases.size < min_template_phrases { continue }

    // This spares the work below for each of one sender's copies.
    holders = @holders_of_most(phrases, is_free).map(((at, _)) => at)
    if not has_two_respondents(holders, responses) { continue }

    // A letter that two people sent is found, even if what's common is only its stock sentence.
    var template = @template_of(phrases, is_free)
    if not @copies_of(template, is_free).has(seed) {
      template = @template_of(@phrases[seed], is_free)
    }

    members = @copies_of(template, is_free)
    if not has_two_respondents(members, responses) { continue }

    for at in members { is_free[at] = false }
    found.push((template, members.size))
  }

  found.sorted_by(((_, copies)) => -copies).map(((template, _)) => template)
}

// The group lists different responses in order, from at least two respondents, and none is
// `kept_apart`.
pub spec fn is_group(members: [Size], responses: [Response], kept_apart: Set<Size>) -> Bool {
  (every at in members { at < responses.size and not kept_apart.has(at) })
    and members.strictly_sorted((first, second) => first < second)
    and any at in members { responses[at].respondent != responses[members[0]].respondent }
}

// No response is a member of two groups.
pub spec fn are_disjoint(found: [Group]) -> Bool {
  every first in 0..found.size {
    every second in 0..found.size {
      first == second or every at in found[first].members { not found[second].members.has(at) }
    }
  }
}

// Returns the groups, with the largest first.
pub fn find(responses: [Response], kept_apart: Set<Size> = Set()) -> List<Group> {
  claim every group in result { is_group(group.members, responses, kept_apart) }
  claim are_disjoint(result)

  index = Index.new(responses)
  may_join = List.filled_by(responses.size, at => not kept_apart.has(at))
  var found = List<Group>(), is_free = copy may_join

  // The largest letter chooses first, so a few senders who add the same long remark stay with it.
  for template in index.templates(responses, is_free) {
    invariant is_free.size == responses.size
    invariant every at in 0..is_free.size { not is_free[at] or not kept_apart.has(at) }
    invariant every group in found { is_group(group.members, responses, kept_apart) }
    invariant every group in found {
      every at in group.members { not is_free[at] }
    }

    invariant are_disjoint(found)

    holders = index.copies_of(template, may_join)
    (members, also_in) = (holders.filter(at => is_free[at]), holders.filter(at => not is_free[at]))
    if not has_two_respondents(members, responses) { continue }

    for at in members { is_free[at] = false }
    found.push(Group { members, also_in })
  }

  found.sorted_by(group => (-group.members.size, group.members[0]))
}
