// The small questions ahead of a whole one: those that have been answered, and the open one.
import icons { Icon }
import ../rules/question { Question }
import ../rules/round { Round }
import ../rules/steps { Piece }
import ../words/asking
import ../words/explaining
import ./answers { Field }
import ./bits { Octet }

pub view Pieces(round: Round) {
  <ol class="pieces" aria-label="Smaller questions" aria-live="polite">
    for index, number in round.numbers key index {
      <Answered piece={round.pieces[index]} asked={round.question} number={number}/>
    }
    if round.open_piece() is some(piece) {
      <li class="open" key={piece}>
        <p class="eyebrow">
          "{asking.step_name(piece.step())} · {round.numbers.size + 1} of {round.pieces.size}"
        </p>
        if round.question.ask is :route(_, table) {
          <ul class="table mono" aria-label="Routes">
            for index, route in table key index { <li>"{route}"</li> }
          </ul>
        }
        <Field label={asking.small_question(piece, round.question)} is_address={false}/>
      </li>
    }
  </ol>
}

view Answered(piece: Piece, asked: Question, number: Int) {
  live right = piece.answer(asked)
  live is_missed = number != @right

  <li class="answered" class.missed={@is_missed}>
    <div class="line">
      <Icon name={if @is_missed { icons.x } else { icons.check }}/>
      <span>{asking.small_question(piece, asked)}</span>
      if @is_missed { <del class="mono">"{number}"</del> }
      <strong class="mono">"{@right}"</strong>
    </div>
    if @is_missed {
      <p class="working">{explaining.working(piece, asked)}</p>
      if piece is :block_size | :mask_octet | :block_start | :next_start | :block_end {
        <OctetPair right={@right} given={number} network_bits={Piece.network_bits.answer(asked)}/>
      }
    }
  </li>
}

// 256 doesn't fit in eight bits, so it's left to the words.
view OctetPair(right: Int, given: Int, network_bits: Int) {
  (some(right_bits), some(given_bits)) = (u8.of(right), u8.of(given)) else return

  <div class="octet-pair">
    <strong class="success">"Answer"</strong>
    <Octet value={right_bits} network_bits={network_bits}/>
    <strong class="danger">"Yours"</strong>
    <Octet value={given_bits} network_bits={network_bits} marked={right_bits ^ given_bits}/>
  </div>
}
