// Decides which registered piece a number stands for.
import ./numbers { Number }
import ./register { Piece }

pub table Unmatched | reason: Str {
  not_one_number    | "isn't a single number"
  unregistered      | "isn't in the register"
  needs_letter      | "is an outfit's number, with no part letter"
  in_doubt          | "leads to a number that several entries share"
}

pub type Lookup = piece(Size) | unmatched(Unmatched)

pub type Catalog {
  pub readonly pieces: List<Piece>,
  holders: Map<Number, Holders>,
  lettered_bases: Set<Text>,
}

type Holders = one(Size) | several

pub fn Catalog.new(take pieces: List<Piece>) -> Catalog {
  var holders = Map<Number, Holders>(), lettered_bases = Set<Text>()
  for at, piece in pieces {
    number = piece.label.number
    holders[number] = if holders.has(number) { :several } else { :one(at) }
    if number.part is not none { _ = lettered_bases.add(number.base) }
  }

  Catalog { pieces, holders, lettered_bases }
}

pub fn Catalog.look_up(self, number: Number) -> Lookup {
  match @holders.get(number) {
    some(:one(at)) => :piece(at)
    some(:several) => :unmatched(:in_doubt)
    none if number.part is none and @lettered_bases.has(number.base) => :unmatched(:needs_letter)
    none => :unmatched(:unregistered)
  }
}

pub fn Catalog.is_shared(self, number: Number) -> Bool { @holders.get(number) is some(:several) }
