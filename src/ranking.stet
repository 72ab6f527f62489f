// How a puzzle's methods are ranked and scored, once its round has closed.
import ../share/method { Method }
import ../share/pattern { Pattern }

// `attempt_number` counts from 1, and is none for the setter's method.
pub data Entry { author_id: Text, attempt_number: Int?, method: Method }

// Only a method that matches gets a place.
pub data Ranked { entry: Entry, place: Int? }

// The matches come before the misses, and each go by fewest steps.
pub spec fn is_best_first(list: [Ranked]) -> Bool {
  every i in 1..list.size {
    if (list[i - 1].place is none) == (list[i].place is none) {
      list[i - 1].entry.method.steps.size <= list[i].entry.method.steps.size
    } else {
      list[i].place is none
    }
  }
}

pub fn rank(wanted: Pattern, entries: [Entry]) -> List<Ranked> {
  claim is_permutation(result.map(it => it.entry), entries)
  claim every it in result {
    (it.place is not none) == (it.entry.method.pattern.holes == wanted.holes)
  }

  // First place goes to every match that no other match is shorter than.
  claim every it in result {
    (it.place == 1)
      == (it.entry.method.solves(wanted) and every other in entries {
        not other.method.solves(wanted) or other.method.steps.size >= it.entry.method.steps.size
      })
  }

  // Nobody is placed behind a method that's as long as theirs, or level with a longer one.
  claim every a in result {
    every b in result {
      if a.place is some(a_place) and b.place is some(b_place) {
        (a_place < b_place) == (a.entry.method.steps.size < b.entry.method.steps.size)
      }
    }
  }

  // A place is one more than the number of shorter matches.
  claim every it in result {
    if it.place is some(own_place) {
      own_place
        == 1 + entries.count(other => {
          other.method.pattern.holes == wanted.holes
            and other.method.steps.size < it.entry.method.steps.size
        })
    }
  }

  claim is_best_first(result)

  in_order = entries.sorted_by(entry => (not entry.method.solves(wanted), entry.method.steps.size))
  in_order.map(entry => Ranked { entry, place: place(entry.method, wanted, entries) })
}

fn place(own: Method, wanted: Pattern, entries: [Entry]) -> Int? {
  if not own.solves(wanted) { return none }
  1 + entries.count(it => it.method.solves(wanted) and it.method.steps.size < own.steps.size)
}

// What one person earns from one puzzle.
pub data Award { is_match: Bool = false, is_shortest: Bool = false, for_setting: Int = 0 }

// What someone's methods earn by their places, whoever set the puzzle.
pub fn award(ranked: [Ranked], author_id: Str) -> Award {
  claim result.is_match
    == any it in ranked { it.entry.author_id == author_id and it.place is not none }
  claim result.is_shortest == any it in ranked { it.entry.author_id == author_id and it.place == 1 }
  claim result.for_setting == 0

  own = ranked.filter(it => it.entry.author_id == author_id)
  Award { is_match: own.any(it => it.place is not none), is_shortest: own.any(it => it.place == 1) }
}
