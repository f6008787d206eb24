import ./letters { campaign, filler, objection, passage_of, reason, remark, sent }

test "a remark that several senders share is a copy too" {
  longer = "{campaign} {remark}"
  received = sent([campaign, campaign, campaign, longer, longer])
  forms = FormLetters.find(received)
  passage = passage_of(received, 3, remark)
  expect forms.source_of(passage) == 0 and forms.responses_with(passage) == [3, 4]
}

test "a passage counts only for the copies that have its sentences" {
  turned = campaign.replace("I oppose", "I do not oppose")
  received = sent([campaign, campaign.upper_ascii(), turned, "{remark} {campaign}", objection])
  forms = FormLetters.find(received)
  expect forms.responses_with(passage_of(received, 0, "oppose the closure")) == [0, 1, 3]
  expect forms.responses_with(passage_of(received, 2, "oppose the closure")) == [2]
  expect forms.responses_with(passage_of(received, 0, reason)) == [0, 1, 2, 3]
  expect forms.responses_with(passage_of(received, 0, campaign)) == [0, 1, 3]
  expect forms.responses_with(passage_of(received, 3, "{remark} {objection}")) == [3]
  expect forms.responses_with(passage_of(received, 4, objection)) == [4]

  expect forms.places_in(3, passage_of(received, 0, "homework"))
    == [passage_of(received, 3, reason).span]
  expect forms.places_in(2, passage_of(received, 0, objection)).is_empty()
}

type Part = first | second | third | fourth | shared_remark | own_remark | signature
type Parts = List<Part> where it.size <= 12

const form_parts: List<Part> = [:first, :second, :third, :fourth]

fn written(parts: [Part], writer: Size) -> Text {
  parts
    .map(part => match part {
      :signature => "Writer Number{writer}."
      :own_remark => "Speaking for household{writer} and nobody else."
      else => "{filler(part.name.replace("_", ""), 0, 30)}."
    })
    .join(" ")
}

// Tries every way of passing over remarks and signatures.
fn begins_with(parts: [Part], wanted: [Part]) -> Bool {
  if wanted.is_empty() { return true }

  next = parts.first() else return false
  (next == wanted[0] and begins_with(parts[1..], wanted[1..]))
    or (not form_parts.has(next) and begins_with(parts[1..], wanted))
}

test "an excerpt counts for exactly the copies that have its sentences together and in order" (
  first_parts: Parts,
  other_parts: Parts,
) {
  filed = Set.of(first_parts + form_parts).keys()
  other = other_parts + form_parts.filter(part => not other_parts.has(part))
  sheets = [filed, other, form_parts, form_parts, form_parts]
  texts = List.filled_by(sheets.size, at => written(sheets[at], at))
  received = sent(texts)
  forms = FormLetters.find(received)
  for from in 0..filed.size {
    for to in (from + 1)..=filed.size {
      counted = forms.responses_with(passage_of(received, 0, written(filed[from..to], 0)))
      wanted = filed[from..to].filter(part => part != :signature)
      is_shared = not wanted.is_empty() and not wanted.has(:own_remark)
      for at in 1..sheets.size {
        tails = List.filled_by(sheets[at].size, start => sheets[at][start..])
        expect counted.has(at) == (is_shared and tails.any(tail => begins_with(tail, wanted)))
      }
    }
  }
}
