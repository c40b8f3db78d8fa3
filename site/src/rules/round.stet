// One whole question, and the small ones that lead up to it.
import json { Json }
import ./address { Malformed }
import ./question { Question, Reply }
import ./steps { Piece }

// No small question's answer is larger than the number of values in an octet.
pub type Small = Int where 0 <= it <= 256

pub type Entry = number(Small) | whole(Reply)

// Why typed text is sent back.
pub type Retype = not_an_address(Malformed) | not_a_small_number

pub type Round {
  pub readonly question: Question,
  pub readonly pieces: List<Piece>,
  pub readonly numbers: List<Small> = [],
  pub readonly reply: Reply? = none,
  pub readonly is_guided: Bool = false,
}
  claim @numbers.size <= @pieces.size

pub Round is Json

pub fn Round.new(question: Question, pieces: List<Piece>) -> Round { Round { question, pieces } }

// The small question that is waiting for an answer, if any is.
pub fn Round.open_piece(self) -> Piece? { @pieces.get(@numbers.size) }

pub fn Round.is_finished(self) -> Bool { @reply is not none }

pub fn Round.is_untouched(self) -> Bool { @numbers.is_empty() and @reply is none }

// Whether every answer was right, without a walk-through.
pub fn Round.is_clean(self) -> Bool {
  right_numbers = @pieces.map(piece => piece.answer(@question))
  not @is_guided and @numbers == right_numbers and @reply == @question.answer()
}

pub fn Round.read(self, typed: Str) -> Entry fails Retype {
  text = typed.trim()
  if @open_piece() is not none {
    number = text.parse_digits(10) else fail Retype.not_a_small_number
    return :number(Small.of(number) else fail Retype.not_a_small_number)
  }

  given = address.parse(text) catch problem { fail Retype.not_an_address(problem) }
  :whole(:address(given))
}

// Returns false if the round isn't waiting for such an entry, as when it has been answered already.
pub fn Round.accept(edit self, entry: Entry) -> Bool {
  claim result or identical(self, old self)
  claim if old @is_finished() { not result }

  if @is_finished() or (entry is :number(_)) != (@open_piece() is not none) { return false }
  match entry {
    :number(number) => @numbers.push(number)
    :whole(reply) => @reply = reply
  }

  true
}

// Adds every small question that hasn't been answered yet.
pub fn Round.walk_through(edit self) {
  if @is_finished() { return }
  answered = @pieces[..@numbers.size]
  rest = Piece.all.filter(piece => piece.step().is_part_of(@question) and not answered.has(piece))
  @pieces = answered + rest
  @is_guided = true
}
