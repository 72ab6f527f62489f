// Adds up a closed round's awards.
import fields
import ./ranking { Award }

pub data Standing {
  player_id: Text,
  name: Text,
  place: Int = 1,
  matched: Int,
  shortest: Int,
  points: Int,
}

pub Standing is fields.Fields

// `awards` has one for each of the round's puzzles.
pub fn Standing.new(player_id: Str, name: Str, awards: [Award]) -> Standing {
  Standing {
    player_id,
    name,
    matched: awards.count(award => award is not :nothing),
    shortest: awards.count(award => award is :shortest),
    points: awards.sum(award => award.points()),
  }
}

// Gives out the places, and puts the most points first.
pub fn placed(all: [Standing]) -> List<Standing> {
  claim result.size == all.size
  claim every a in result {
    every b in result { (a.place < b.place) == (a.points > b.points) }
  }

  in_order = all.sorted_by(it => (-it.points, it.name[..]))
  in_order.map(it => Standing { ..it, place: 1 + all.count(other => other.points > it.points) })
}
