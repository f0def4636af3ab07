// Decides which registered piece a number stands for.
import ./numbers { Label, Number }
import ./register { Piece }
import ./renumberings { Renumberings }

pub table Unmatched | reason: Str {
  not_one_number    | "isn't a single number"
  unregistered      | "isn't in the register"
  needs_letter      | "is an outfit's number, with no part letter"
  in_doubt          | "leads to a number that several entries share"
}

pub type Lookup = piece(Size) | unmatched(Unmatched)

pub type Catalog {
  pub readonly pieces: List<Piece>,
  pub readonly renumberings: Renumberings,
  holders: Map<Number, Holders>,  // by current number
  lettered_bases: Set<Text>,
}

type Holders = one(Size) | several

pub fn Catalog.new(take pieces: List<Piece>, take renumberings: Renumberings) -> Catalog {
  var holders = Map<Number, Holders>(), lettered_bases = Set<Text>()
  for at, piece in pieces {
    current = renumberings.current(piece.label).number
    holders[current] = if holders.has(current) { :several } else { :one(at) }
    for number in [piece.label.number, current] {
      if number.part is not none { _ = lettered_bases.add(number.base) }
    }
  }

  Catalog { pieces, renumberings, holders, lettered_bases }
}

// The label may be older or newer than the number under which the piece was registered.
pub fn Catalog.look_up(self, label: Label) -> Lookup {
  current = @renumberings.current(label).number
  match @holders.get(current) {
    some(:one(at)) if @renumberings.are_linked(label.number, @pieces[at].label.number) => :piece(at)
    some(:several) => :unmatched(:in_doubt)
    none if current.part is none and @lettered_bases.has(current.base) => :unmatched(:needs_letter)
    else => :unmatched(:unregistered)
  }
}

pub fn Catalog.is_shared(self, current: Number) -> Bool { @holders.get(current) is some(:several) }
