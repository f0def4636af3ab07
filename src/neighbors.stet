// Where the parts of each outfit were found. A part that has lost its tag often still lies with
// the others.
import ./accounts { Account }
import ./numbers { Label, Number }
import ./outfits { Outfit, outfit_of }

// For each place, the current number of the outfit's first part that was found there.
pub type Neighbors = Map<Text, Label>

pub spec fn was_found_in(part: Account, place: Text) -> Bool {
  any find in part.finds { find.place() == place }
}

spec fn first_in(parts: [Account], place: Text) -> Label? {
  parts.first_where(part => was_found_in(part, place))?.current
}

// The first part of this piece's outfit that was found in that place, if the outfit is incomplete.
pub spec fn neighbor(outfits: [Outfit], number: Number, place: Text) -> Label? {
  outfit = try outfit_of(outfits.filter(each => not each.is_complete()), number)
  first_in(outfit.parts, place)
}

// Gives each part's neighbors, under the number that it was registered as. Most outfits are
// complete, and those have no candidates, so they're left out.
pub fn by_part(outfits: [Outfit]) -> Map<Number, Frozen<Neighbors>> {
  var by_number = Map<Number, Frozen<Neighbors>>()
  for outfit in outfits.filter(each => not each.is_complete()) {
    neighbors = Frozen.of(among(outfit.parts))
    for part in outfit.parts { by_number[part.piece.label.number] = neighbors }
  }

  by_number
}

fn among(parts: [Account]) -> Neighbors {
  claim every place: Text { result.get(place) == first_in(parts, place) }

  var neighbors = Neighbors()
  for part in parts {
    for find in part.finds { _ = neighbors.get_or_insert(find.place(), part.current) }
  }

  neighbors
}
