// The steps by which a question is worked in the head, and the smaller questions that each breaks
// into. Nearly all of the work is in one octet, the one in which the host bits begin.
import json { Json }
import ./address { OctetIndex }
import ./block
import ./question { Form, Kind, Length, Question }

pub type Step = read | octet | size | mask | start | end | fill | specificity | sides
pub Step is Json

// A piece is what README.md calls a small question, and its answer is one number. The page, and
// names such as `prompts_for`, also call it a prompt.
pub type Piece =
  | leading_ones
  | next_ones
  | full_octets
  | cut_octet
  | host_bits
  | block_size
  | network_bits
  | mask_octet
  | whole_blocks
  | block_start
  | next_start
  | block_end
  | fill_bit
  | fill_octet
  | matching_routes
  | longest_match
  | shared_bits
  | local_views

pub Piece is Json

// The second of these asks for the step's own result, and the first leads up to it.
pub fn Step.pieces(self) -> (Piece, Piece) {
  claim result.0.step() == self and result.1.step() == self

  match self {
    :read => (:leading_ones, :next_ones)
    :octet => (:full_octets, :cut_octet)
    :size => (:host_bits, :block_size)
    :mask => (:network_bits, :mask_octet)
    :start => (:whole_blocks, :block_start)
    :end => (:next_start, :block_end)
    :fill => (:fill_bit, :fill_octet)
    :specificity => (:matching_routes, :longest_match)
    :sides => (:shared_bits, :local_views)
  }
}

pub fn Piece.step(self) -> Step {
  match self {
    :leading_ones | :next_ones => :read
    :full_octets | :cut_octet => :octet
    :host_bits | :block_size => :size
    :network_bits | :mask_octet => :mask
    :whole_blocks | :block_start => :start
    :next_start | :block_end => :end
    :fill_bit | :fill_octet => :fill
    :matching_routes | :longest_match => :specificity
    :shared_bits | :local_views => :sides
  }
}

pub fn Step.is_part_of(self, question: Question) -> Bool {
  @is_needed_for(question.kind(), question.length, question.form)
}

pub fn Step.is_needed_for(self, kind: Kind, length: Length, form: Form) -> Bool {
  match self {
    :read => kind is :length or (form is :masks and kind is not :mask | :route)
    :octet | :size => kind is not :length
    :mask => kind is :mask
    :start => kind is :first | :last | :neighbor | :two_masks
    :end => kind is :last | :neighbor | :two_masks | :route
    :fill => kind is :first | :last and length < 24
    :specificity => kind is :route
    :sides => kind is :two_masks
  }
}

pub fn cut_octet(length: Length) -> OctetIndex { length / 8 }

// How far apart blocks are in the cut octet. That's 256 if the whole octet is host bits.
pub fn block_size(length: Length) -> Int { 256 >> (length % 8) }

pub fn Piece.answer(self, question: Question) -> Int {
  claim never panics

  // The field takes 0 to 256, so a right answer is never sent back.
  claim 0 <= result <= 256 or self is :matching_routes

  (length, cut) = (question.length, cut_octet(question.length))
  (first, last) = (question.block().first, question.block().last())
  asked_end = if question.ask is :last { last } else { first }

  match self {
    :leading_ones => 8 * cut
    :full_octets => cut
    :cut_octet => cut + 1
    :host_bits => 8 - length % 8
    :block_size => block_size(length)
    :next_ones | :network_bits => length % 8
    :mask_octet => block.mask(length).octet(cut)
    :whole_blocks => Int(question.host.octet(cut)) / block_size(length)
    :block_start => first.octet(cut)
    :next_start => Int(last.octet(cut)) + 1
    :block_end => last.octet(cut)
    :fill_bit => asked_end.octet(3) & 1
    :fill_octet => asked_end.octet(3)
    :matching_routes => matching_routes(question)
    :longest_match => if question.answer() is :route(best) { best.prefix } else { 0 }
    :shared_bits => if question.ask is :two_masks(other, _) {
      question.host.shared_bits(other)
    } else {
      0
    }
    :local_views => local_views(question)
  }
}

fn matching_routes(question: Question) -> Int {
  :route(destination, table) = question.ask else return 0
  table.count(route => route.holds(destination))
}

fn local_views(question: Question) -> Int {
  match question.answer() {
    :sides(:both) => 2
    :sides(:only_first | :only_second) => 1
    else => 0
  }
}

// The arithmetic that the small questions teach gives the same answers as the bits do.
pub proof fn the_method_works(question: Question) {
  spec size = Piece.block_size.answer(question)
  spec start = Piece.block_start.answer(question)
  claim size == 1 << Piece.host_bits.answer(question)
  claim Piece.mask_octet.answer(question) == 256 - size
  claim start == Piece.whole_blocks.answer(question) * size
  claim Piece.next_start.answer(question) == start + size
  claim Piece.block_end.answer(question) == start + size - 1
}

// The 255s and the next octet of the mask that is shown have these ones, which add up to its
// length.
pub proof fn the_mask_is_read(question: Question) {
  spec shown = block.mask(question.length)
  spec leading = Piece.leading_ones.answer(question)
  spec next = Piece.next_ones.answer(question)
  claim leading + next == question.length and leading % 8 == 0
  claim every index in 0..leading / 8 { shown.octet(index) == 255 }
  claim shown.octet(leading / 8) != 255 and shown.octet(leading / 8).count_ones() == next
}

// The octet to work in is the one that has the first host bit.
pub proof fn the_bits_are_counted(question: Question) {
  spec full = Piece.full_octets.answer(question)
  spec network = Piece.network_bits.answer(question)
  claim 8 * full + network == question.length and 0 <= network < 8
  claim Piece.cut_octet.answer(question) == full + 1
  claim Piece.host_bits.answer(question) == 8 - network
}

// Someone who copies the earlier octets, and writes down her small answers, has the whole answer.
pub proof fn the_pieces_make_the_address(question: Question, index: OctetIndex) {
  spec cut = Piece.full_octets.answer(question)
  claim if question.answer() is :address(right) {
    right.octet(index) == match question.ask {
      :mask if index < cut => 255
      :mask if index == cut => Piece.mask_octet.answer(question)
      :mask => 0
      _ if index < cut => Int(question.host.octet(index))
      :first if index == cut => Piece.block_start.answer(question)
      :last if index == cut => Piece.block_end.answer(question)
      else => Piece.fill_octet.answer(question)
    }
  }

  claim Piece.fill_bit.answer(question) == if question.ask is :last { 1 } else { 0 }
}

// The small questions about routes count, and then rank, the ones that match in every network bit.
pub proof fn the_routes_are_counted(question: Question) {
  claim if question.ask is :route(destination, table) {
    Piece.matching_routes.answer(question)
        == table.count(route => route.first.shared_bits(destination) >= route.prefix)
      and question.answer() is :route(best)
      and Piece.longest_match.answer(question) == best.prefix
  }
}

// The small questions about two masks count the shared bits, and then the masks that are no longer.
pub proof fn each_side_is_counted(question: Question) {
  claim if question.ask is :two_masks(other, other_length) {
    spec shared = question.host.shared_bits(other)
    spec first = if question.length <= shared { 1 } else { 0 }
    spec second = if other_length <= shared { 1 } else { 0 }
    Piece.shared_bits.answer(question) == shared
      and Piece.local_views.answer(question) == first + second
  }
}
