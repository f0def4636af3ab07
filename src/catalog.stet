// Decides which registered piece a number stands for.
import ./numbers { Label, Letter, Number }
import ./register { Piece }
import ./renumberings { Renumberings }

pub table Unmatched | reason: Str {
  not_one_number    | "isn't a single number"
  unregistered      | "isn't in the register"
  needs_letter      | "is an outfit's number, with no part letter"
  in_doubt          | "leads to a number that several entries share"
}

pub type Lookup = piece(Size) | unmatched(Unmatched)

pub type Catalog {
  pub readonly pieces: List<Piece>,
  pub readonly currents: List<Label>,  // each piece's number today
  pub readonly renumberings: Renumberings,
  holders: Map<Number, Holders>,
  lettered_bases: Set<Text>,
}
  claim @currents.size == @pieces.size
  claim every at, piece in @pieces {
    @renumberings.ends_at(piece.label.number, @currents[at].number)
  }
  claim are_holders(@holders, @currents)

type Holders = one(Size) | several

// A number stands for a piece exactly when one of the two became the other, and no other piece has
// ended up under the same number.
pub spec fn Catalog.stands_for(self, number: Number, at: Int) -> Bool {
  0 <= at < @pieces.size
    and @renumberings.name_one_object(number, @pieces[at].label.number)
    and not has_rival(@currents, at)
}

// A registered piece has had this number with a letter added, at whatever time.
spec fn Catalog.lacks_only_a_letter(self, number: Number) -> Bool {
  number.part is none
    and any letter: Letter { @was_registered(Number { base: number.base, part: letter }) }
}

spec fn Catalog.was_registered(self, number: Number) -> Bool {
  any piece in @pieces { @renumberings.name_one_object(number, piece.label.number) }
}

pub spec fn has_rival(currents: [Label], at: Int) -> Bool {
  any other in 0..currents.size {
    other != at and 0 <= at < currents.size and currents[other].number == currents[at].number
  }
}

// The map has every current number and no other, and names a piece only if it has no rival.
spec fn are_holders(holders: Map<Number, Holders>, currents: [Label]) -> Bool {
  (every number, _ in holders {
    any at in 0..currents.size { currents[at].number == number }
  })
    and every at in 0..currents.size {
      holders.get(currents[at].number) is some(holder)
        and if has_rival(currents, at) {
          holder is :several
        } else {
          holder is :one(only) and only == at
        }
    }
}

pub fn Catalog.new(take pieces: List<Piece>, take renumberings: Renumberings) -> Catalog {
  claim result.pieces == old pieces and identical(result.renumberings, old renumberings)
  claim every at, piece in result.pieces {
    result.currents[at] == result.renumberings.current(piece.label)
  }

  currents = pieces.map(piece => renumberings.current(piece.label))
  labels = pieces.map(piece => piece.label) + currents
  lettered = labels.filter(label => label.number.part is not none).map(label => label.number.base)
  Catalog {
    pieces,
    currents,
    renumberings,
    holders: holders_of(currents),
    lettered_bases: Set.of(lettered),
  }
}

fn holders_of(currents: [Label]) -> Map<Number, Holders> {
  claim are_holders(result, currents)

  var holders = Map<Number, Holders>()
  for at, current in currents {
    invariant are_holders(holders, currents[..at])

    holders[current.number] = if holders.has(current.number) { :several } else { :one(at) }
  }

  holders
}

// The label may be older or newer than the number under which the piece was registered.
pub fn Catalog.look_up(self, label: Label) -> Lookup {
  claim if result is :piece(at) { at < @pieces.size }
  claim every at in 0..@pieces.size {
    (result is :piece(chosen) and chosen == at) == @stands_for(label.number, at)
  }

  // A number that two registered pieces have had, at whatever time, finds neither.
  claim if result is :piece(chosen) {
    every at, piece in @pieces {
      at == chosen or not @renumberings.name_one_object(label.number, piece.label.number)
    }
  }

  // A number that lacks only its part's letter is never called unregistered.
  claim if @lacks_only_a_letter(label.number) { result is not :unmatched(:unregistered) }

  current = @renumberings.current(label).number
  prove every at, piece in @pieces {
    if @renumberings.name_one_object(label.number, piece.label.number) {
      @currents[at].number == current
    }
  } by {
    renumberings.linked_numbers_end_together(
      @renumberings,
      label.number,
      piece.label.number,
      current,
      @currents[at].number,
    )
  }

  match @holders.get(current) {
    some(:one(at)) if @renumberings.are_linked(label.number, @pieces[at].label.number) => :piece(at)
    some(:several) => :unmatched(:in_doubt)
    none if current.part is none and @lettered_bases.has(current.base) => :unmatched(:needs_letter)
    else => :unmatched(:unregistered)
  }
}

pub fn Catalog.is_shared(self, at: Size) -> Bool {
  require at < @pieces.size
  claim result == has_rival(@currents, at)

  @holders.get(@currents[at].number) is some(:several)
}
