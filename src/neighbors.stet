// Where the parts of each outfit were found. A part that has lost its tag often still lies with
// the others.
import ./accounts { Account }
import ./numbers { Label, Number }
import ./outfits { Outfit, index_by_part, outfit_of }

// For each place, the current number of the outfit's first part that was found there.
pub type Neighbors = Map<Text, Label>

// Nothing is in the same place as a piece whose location wasn't recorded.
spec fn was_found_in(part: Account, place: Text?) -> Bool {
  place is not none and any find in part.finds { find.place() == place }
}

pub spec fn first_in(parts: [Account], place: Text?) -> Label? {
  parts.first_where(part => was_found_in(part, place))?.current
}

// The first part of this piece's outfit that was found in that place, if the outfit is incomplete.
pub spec fn neighbor(outfits: [Outfit], number: Number, place: Text?) -> Label? {
  first_in((try incomplete_outfit_of(outfits, number)).parts, place)
}

spec fn incomplete_outfit_of(outfits: [Outfit], number: Number) -> Outfit? {
  outfit_of(outfits.filter(each => not each.is_complete()), number)
}

spec fn are_those_of(neighbors: Frozen<Neighbors>?, outfit: Outfit?) -> Bool {
  match (neighbors, outfit) {
    (some(known), some(whole)) => every place: Text {
      known.get(place) == first_in(whole.parts, place)
    }
    (none, none) => true
    else => false
  }
}

// If no other outfit has a part under the same number, a lost part's neighbors are its own
// outfit's.
pub proof fn neighbors_share_an_outfit(
  outfits: [Outfit],
  outfit: Outfit,
  lost: Account,
  place: Text?,
) {
  require outfits.has(outfit), outfit.parts.has(lost), lost.finds.is_empty(), lost.loans.is_empty()
  require every other in outfits {
    every part in other.parts {
      if part.piece.label.number == lost.piece.label.number { other == outfit }
    }
  }

  claim neighbor(outfits, lost.piece.label.number, place) == first_in(outfit.parts, place)
}

// Gives each part's neighbors, under the number that it was registered as. Most outfits are
// complete, and those have no candidates, so they're left out.
pub fn by_part(outfits: [Outfit]) -> Map<Number, Frozen<Neighbors>> {
  claim every number: Number {
    are_those_of(result.get(number), incomplete_outfit_of(outfits, number))
  }

  incomplete = outfits.filter(each => not each.is_complete())
  index_by_part(incomplete, incomplete.map(outfit => Frozen.of(among(outfit.parts))))
}

fn among(parts: [Account]) -> Neighbors {
  claim every place: Text { result.get(place) == first_in(parts, place) }

  var neighbors = Neighbors()
  for done, part in parts {
    invariant every place: Text { neighbors.get(place) == first_in(parts[..done], place) }

    spec earlier = neighbors
    for at, find in part.finds {
      invariant every place: Text {
        if not earlier.has(place) and any each in part.finds[..at] { each.place() == place } {
          neighbors.get(place) == part.current
        } else {
          neighbors.get(place) == earlier.get(place)
        }
      }

      if find.place() is some(known) { _ = neighbors.get_or_insert(known, part.current) }
    }
  }

  neighbors
}
