// Adds up a closed round's awards, and the standings of several rounds.
import fields
import ../share/scoring { points_for_match, points_for_shortest }
import ./ranking { Award }

pub data Standing {
  player_id: Text,
  name: Text,
  place: Int = 1,
  matched: Int,
  shortest: Int,
  for_setting: Int,
  points: Int,
}

pub Standing is fields.Fields

// `awards` has one for each of the round's puzzles.
pub fn Standing.new(player_id: Str, name: Str, awards: [Award]) -> Standing {
  claim result.player_id == player_id and result.name == name
  claim result.matched == awards.count(it => it.is_match)
  claim result.shortest == awards.count(it => it.is_shortest)
  claim result.for_setting == awards.sum(it => it.for_setting)
  claim result.points == 2 * result.matched + result.shortest + result.for_setting

  matched = awards.count(award => award.is_match)
  shortest = awards.count(award => award.is_shortest)
  for_setting = awards.sum(award => award.for_setting)
  points = matched * points_for_match + shortest * points_for_shortest + for_setting
  Standing { player_id, name, matched, shortest, for_setting, points }
}

spec fn Standing.without_place(self) -> Standing { Standing { ..self, place: 0 } }

pub spec fn are_placed(rows: [Standing]) -> Bool {
  is_in_order = every i in 1..rows.size { rows[i - 1].points >= rows[i].points }
  is_in_order and every it in rows {
    it.place == 1 + rows.count(other => other.points > it.points)
  }
}

// Gives out the places, and puts the most points first.
pub fn placed(all: [Standing]) -> List<Standing> {
  claim result.size == all.size

  // Everyone is listed as often as they came, and only their places have changed.
  claim is_permutation(result.map(it => it.without_place()), all.map(it => it.without_place()))
  claim if all.all_distinct(it => it.player_id) { result.all_distinct(it => it.player_id) }
  claim are_placed(result)

  // Somebody wins, and nobody is placed behind a player who has no more points than they do.
  claim all.is_empty() or result[0].place == 1
  claim every a in result {
    every b in result { (a.place < b.place) == (a.points > b.points) }
  }

  prove every a in all {
    every b in all {
      if a.points > b.points {
        all.count(other => other.points > a.points) < all.count(other => other.points > b.points)
      }
    }
  }

  in_order = all.sorted_by(it => (-it.points, it.name[..]))
  in_order.map(it => Standing { ..it, place: 1 + all.count(other => other.points > it.points) })
}

pub spec fn points_of(player_id: Str, lines: [Standing]) -> Int {
  lines.sum(it => if it.player_id == player_id { it.points } else { 0 })
}

// Adds up each person's lines from several rounds, and places them as in one.
pub fn combined(lines: [Standing]) -> List<Standing> {
  claim every id: Text {
    (any it in result { it.player_id == id }) == any it in lines { it.player_id == id }
  }

  claim result.all_distinct(it => it.player_id)
  claim every it in result { it.points == points_of(it.player_id, lines) }
  claim every it in result {
    any line in lines { line.player_id == it.player_id and line.name == it.name }
  }

  claim are_placed(result)

  ids = Set.of(lines.map(it => copy it.player_id)).into_list()
  totals = ids.map(id => total_of(id, lines))
  prove totals.all_distinct(it => it.player_id)
  prove every id: Text {
    (any it in totals { it.player_id == id }) == any it in lines { it.player_id == id }
  }

  in_order = placed(totals)
  prove every total in totals {
    in_order.map(it => it.without_place()).has(total.without_place())
  }

  prove every it in in_order {
    totals.map(total => total.without_place()).has(it.without_place())
  }

  prove every it in in_order {
    any total in totals {
      total.player_id == it.player_id and total.name == it.name and total.points == it.points
    }
  }

  in_order
}

fn total_of(player_id: Str, lines: [Standing]) -> Standing {
  claim result.player_id == player_id and result.points == points_of(player_id, lines)
  claim any it in lines { it.player_id == player_id and it.name == result.name }

  own = lines.filter(it => it.player_id == player_id)
  Standing {
    player_id,
    name: own[0].name,
    matched: own.sum(it => it.matched),
    shortest: own.sum(it => it.shortest),
    for_setting: own.sum(it => it.for_setting),
    points: own.sum(it => it.points),
  }
}
