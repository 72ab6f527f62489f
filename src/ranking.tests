import ../share/method { Step }
import ../share/pattern { drawn }
import ./standings { Standing }

const pair = drawn("oo../..../..../....")
const in_2: List<Step> = [:fold(:left, 1), :punch(0, 0)]
const also_in_2: List<Step> = [:punch(1, 0), :punch(0, 0)]
const in_3: List<Step> = [:fold(:bottom, 3), :punch(0, 0), :punch(1, 0)]
const miss_in_1: List<Step> = [:punch(0, 0)]

fn entry(author_id: Str, steps: [Step]) -> Entry {
  Entry { author_id, attempt_number: 1, method: Method(4, steps) }
}

test "matches come first by fewest steps, ties share a place, and a short miss has none" {
  ranked = rank(pair, [
    entry("ann", in_3),
    entry("bo", miss_in_1),
    entry("cy", in_2),
    entry("di", also_in_2),
  ])
  expect ranked.map(it => it.entry.author_id) == ["cy", "di", "ann", "bo"]
  expect ranked.map(it => it.place) == [1, 1, 3, none]
}

test "a player scores once for a puzzle, by their best method" {
  ranked =
    rank(pair, [entry("ann", in_3), entry("bo", miss_in_1), entry("cy", in_3), entry("cy", in_2)])
  expect ["ann", "bo", "cy", "di"].map(id => Standing(id, id, [award(ranked, id)]).points)
    == [2, 0, 3, 0]
}

expect rank(pair, []).is_empty()
