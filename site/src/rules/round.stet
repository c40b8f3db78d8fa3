// One whole question, and the small ones that lead up to it.
import json { Json }
import ./address { Malformed }
import ./block
import ./question { Question, Reply }
import ./steps { Piece }

// No small question's answer is larger than the number of values in an octet.
pub type Small = Int where 0 <= it <= 256

pub type Entry = number(Small) | whole(Reply)

// Why typed text is sent back.
pub type Retype = not_an_address(Malformed) | not_a_length | not_a_small_number

pub type Round {
  pub readonly question: Question,
  pub readonly pieces: List<Piece>,
  pub readonly numbers: List<Small> = [],
  pub readonly reply: Reply? = none,
  pub readonly is_guided: Bool = false,
  pub readonly is_looked_up: Bool = false,
}
  claim @numbers.size <= @pieces.size
  // No answer is ever taken back or moved to another question, and no help is forgotten.
  claim every method {
    @question == old @question
      and @numbers.size >= old @numbers.size
      and (@is_guided or not old @is_guided)
      and (@is_looked_up or not old @is_looked_up)
      and (old @reply is none or identical(self, old self))
      and every index, number in old @numbers {
        @numbers[index] == number and @pieces[index] == (old @pieces)[index]
      }
  }

pub Round is Json

pub fn Round.new(question: Question, pieces: List<Piece>) -> Round {
  claim result.question == question and result.pieces == pieces
  claim result.numbers.is_empty() and result.reply is none
  claim not result.is_guided and not result.is_looked_up

  Round { question, pieces }
}

// The small question that is waiting for an answer, if any is.
pub fn Round.open_piece(self) -> Piece? { @pieces.get(@numbers.size) }

pub fn Round.is_finished(self) -> Bool { @reply is not none }

pub fn Round.is_untouched(self) -> Bool { @numbers.is_empty() and @reply is none }

// Whether the next answer is one to type, as every small question's is.
pub fn Round.awaits_typing(self) -> Bool {
  not @is_finished() and (@open_piece() is not none or @question.is_typed())
}

// Whether she took the walk-through, or looked the question up in Explore.
fn Round.is_aided(self) -> Bool { @is_guided or @is_looked_up }

// Whether every answer was right, and the round wasn't aided.
pub fn Round.is_clean(self) -> Bool {
  spec has_right_numbers = every index, piece in @pieces {
    @numbers.get(index) is some(number) and number == piece.answer(@question)
  }

  claim result
    == (has_right_numbers and @reply == @question.answer() and not @is_guided and not @is_looked_up)

  right_numbers = @pieces.map(piece => piece.answer(@question))
  not @is_aided() and @numbers == right_numbers and @reply == @question.answer()
}

pub fn Round.read(self, typed: Str) -> Entry fails Retype {
  claim never panics

  // Text is read as just what it says, and is sent back only if that isn't what was asked for.
  claim if @numbers.size == @pieces.size and @question.ask is :length {
    fails == (block.parse_prefix(typed.trim()) is none)
      and if succeeds {
        result is :whole(:length(given)) and block.parse_prefix(typed.trim()) == given
      }
  } else if @numbers.size == @pieces.size {
    fails == (address.parse(typed.trim()) fails)
      and if succeeds {
        result is :whole(:address(given)) and typed.trim() == given.dotted()
      }
  } else {
    succeeds == (typed.trim().parse_digits(10) is some(number) and number <= 256)
      and if succeeds {
        result is :number(small) and typed.trim().parse_digits(10) == small
      }
  }

  text = typed.trim()
  if @open_piece() is not none {
    number = text.parse_digits(10) else fail Retype.not_a_small_number
    return :number(Small.of(number) else fail Retype.not_a_small_number)
  }

  if @question.ask is :length {
    return :whole(:length(block.parse_prefix(text) else fail Retype.not_a_length))
  }

  given = address.parse(text) catch problem { fail Retype.not_an_address(problem) }
  :whole(:address(given))
}

// Returns false if the round isn't waiting for such an entry, as when it has been answered already.
pub fn Round.accept(edit self, entry: Entry) -> Bool {
  claim result or identical(self, old self)
  claim if old @is_finished() { not result }
  claim result == (old self).awaits(entry)
  claim if result { is_answered(old self, self, entry) }

  if @is_finished() or (entry is :number(_)) != (@open_piece() is not none) { return false }
  match entry {
    :number(number) => @numbers.push(number)
    :whole(reply) => @reply = reply
  }

  true
}

// A round waits for a number while any small question is left, and then for one whole answer.
pub spec fn Round.awaits(self, entry: Entry) -> Bool {
  @reply is none and (entry is :number(_)) == (@numbers.size < @pieces.size)
}

// The entry has been added as it was given, and nothing else has changed.
pub spec fn is_answered(before: Round, after: Round, entry: Entry) -> Bool {
  has_entry = match entry {
    :number(number) => after.numbers == before.numbers + [number] and after.reply is none
    :whole(reply) => after.numbers == before.numbers and after.reply == reply
  }

  has_entry
    and after.question == before.question
    and after.pieces == before.pieces
    and after.is_guided == before.is_guided
    and after.is_looked_up == before.is_looked_up
}

// Adds every small question that hasn't been answered yet.
pub fn Round.walk_through(edit self) {
  claim @numbers == old @numbers and @reply == old @reply and @is_looked_up == old @is_looked_up
  claim if @reply is none {
    @is_guided and every piece: Piece {
      if piece.step().is_part_of(@question) { @pieces.has(piece) }
    }
  }

  if @is_finished() { return }
  answered = @pieces[..@numbers.size]
  rest = Piece.all.filter(piece => piece.step().is_part_of(@question) and not answered.has(piece))
  @pieces = answered + rest
  @is_guided = true
}

// She has opened the question in Explore, which only matters before the whole answer.
pub fn Round.look_up(edit self) {
  claim identical(self, if old @reply is none { (old self).with_a_look() } else { old self })

  if not @is_finished() { @is_looked_up = true }
}

pub fn Round.with_a_look(self) -> Round { Round { ..self, is_looked_up: true } }
