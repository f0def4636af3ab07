// Decides which registered piece a number stands for.
import ./numbers { Label, Letter, Number }
import ./register { Piece }
import ./renumberings { Renumberings }

pub table Unmatched | reason: Str {
  not_one_number    | "isn't a single number"
  unregistered      | "isn't in the register"
  needs_letter      | "is an outfit's number, with no part letter"
  in_doubt          | "leads to a number that several entries share"
}

pub type Lookup = piece(Size) | unmatched(Unmatched)

pub type Catalog {
  pub readonly pieces: List<Piece>,
  pub readonly currents: List<Label>,  // each piece's number today
  pub readonly renumberings: Renumberings,
  holders: Holders,
  lettered_bases: Set<Text>,  // of the parts' numbers, as registered and as they are today
}
  claim @currents.size == @pieces.size
  claim every at, piece in @pieces {
    @renumberings.ends_at(piece.label.number, @currents[at].number)
  }
  claim are_holders(@holders, @currents)

// The positions of the pieces that have each current number.
type Holders = Map<Number, List<Size>>

// A number stands for a piece exactly when one of the two became the other, and no other piece has
// ended up under the same number.
pub spec fn Catalog.stands_for(self, number: Number, at: Int) -> Bool {
  0 <= at < @pieces.size
    and @renumberings.name_one_object(number, @pieces[at].label.number)
    and not has_rival(@currents, at)
}

// A registered piece has had this number with a letter added, at whatever time.
spec fn Catalog.lacks_only_a_letter(self, number: Number) -> Bool {
  number.part is none
    and any letter: Letter { @was_registered(Number { base: number.base, part: letter }) }
}

spec fn Catalog.was_registered(self, number: Number) -> Bool {
  any piece in @pieces { @renumberings.name_one_object(number, piece.label.number) }
}

pub spec fn has_rival(currents: [Label], at: Int) -> Bool {
  any other in 0..currents.size {
    other != at and 0 <= at < currents.size and currents[other].number == currents[at].number
  }
}

// The map has every current number and no other, with just the pieces that have it.
spec fn are_holders(holders: Holders, currents: [Label]) -> Bool {
  (every number, positions in holders {
    not positions.is_empty()
      and every at in positions { at < currents.size and currents[at].number == number }
  })
    and every at in 0..currents.size {
      holders.get(currents[at].number) is some(positions)
        and positions.has(at)
        and (positions.size > 1) == has_rival(currents, at)
    }
}

pub fn Catalog.new(take pieces: List<Piece>, take renumberings: Renumberings) -> Catalog {
  claim result.pieces == old pieces and identical(result.renumberings, old renumberings)
  claim every at, piece in result.pieces {
    result.currents[at] == result.renumberings.current(piece.label)
  }

  currents = pieces.map(piece => renumberings.current(piece.label))
  labels = pieces.map(piece => piece.label) + currents
  lettered = labels.filter(label => label.number.part is not none).map(label => label.number.base)
  Catalog {
    pieces,
    currents,
    renumberings,
    holders: holders_of(currents),
    lettered_bases: Set.of(lettered),
  }
}

fn holders_of(currents: [Label]) -> Holders {
  claim are_holders(result, currents)

  var holders = Holders()
  for at, current in currents {
    invariant are_holders(holders, currents[..at])

    holders.get_or_insert(current.number, []).push(at)
  }

  holders
}

// The label may be older or newer than the number under which the piece was registered.
pub fn Catalog.look_up(self, label: Label) -> Lookup {
  claim if result is :piece(at) { at < @pieces.size }
  claim every at in 0..@pieces.size {
    (result is :piece(chosen) and chosen == at) == @stands_for(label.number, at)
  }

  // A number that two registered pieces have had, at whatever time, finds neither.
  claim if result is :piece(chosen) {
    every at, piece in @pieces {
      at == chosen or not @renumberings.name_one_object(label.number, piece.label.number)
    }
  }

  // A number that lacks only its part's letter is never called unregistered.
  claim if @lacks_only_a_letter(label.number) { result is not :unmatched(:unregistered) }

  if @piece_named(label) is some(at) { return :piece(at) }
  current = @current_of(label)
  if @holders.get(current) is some([_, _, ..]) { return :unmatched(:in_doubt) }
  :unmatched(if @needs_letter(label, current) { :needs_letter } else { :unregistered })
}

// This is for when the reason isn't wanted, which takes longer to find.
pub fn Catalog.piece_named(self, label: Label) -> Size? {
  claim if result is some(at) { at < @pieces.size }
  claim every at in 0..@pieces.size {
    (result is some(chosen) and chosen == at) == @stands_for(label.number, at)
  }

  some([at]) = @holders.get(@current_of(label)) else return none
  if @renumberings.are_linked(label.number, @pieces[at].label.number) { at } else { none }
}

// The two tests mostly agree, but each catches numbers that the other misses, since parts may have
// rows of their own in the renumberings. With 45a-b in the register:
// - after 9 to 45 and 9a-b to 70-71, only the first catches 9, as 9a never became 45a;
// - after 45a-b to T-45a-b and then to 1998.1a-b, only the second catches T-45, which has no row.
fn Catalog.needs_letter(self, label: Label, current: Number) -> Bool {
  @is_only_an_outfits_number(current) or @is_registered_with_some_letter(label)
}

// It's an outfit's number, as that was registered or as it is today, and no entry's current one.
fn Catalog.is_only_an_outfits_number(self, current: Number) -> Bool {
  current.part is none and @lettered_bases.has(current.base) and not @holders.has(current)
}

fn Catalog.is_registered_with_some_letter(self, label: Label) -> Bool {
  claim result == @lacks_only_a_letter(label.number)

  if label.number.part is not none { return false }
  for letter in u8('a')..u8('z') + 1 {
    if @is_registered(label.with_part(letter)) { return true }
  }

  false
}

// Any of a piece's numbers counts, older or newer, even if the piece is in doubt.
fn Catalog.is_registered(self, label: Label) -> Bool {
  claim result == @was_registered(label.number)

  positions = @holders.get(@current_of(label)) else return false
  positions.any(at => @renumberings.are_linked(label.number, @pieces[at].label.number))
}

fn Catalog.current_of(self, label: Label) -> Number {
  // Any piece that has had this label is to be found under that number.
  claim every at, piece in @pieces {
    if @renumberings.name_one_object(label.number, piece.label.number) {
      @currents[at].number == result
    }
  } by {
    renumberings.linked_numbers_end_together(
      @renumberings,
      label.number,
      piece.label.number,
      result,
      @currents[at].number,
    )
  }

  @renumberings.current(label).number
}

pub fn Catalog.is_shared(self, at: Size) -> Bool {
  require at < @pieces.size
  claim result == has_rival(@currents, at)

  @holders[@currents[at].number].size > 1
}
