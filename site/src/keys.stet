// The keys that answer a question whose answer is chosen and not typed.
import widgets/shortcuts { Command }
import ./rules/question { Reply }
import ./rules/round { Round }

pub fn commands(round: Round) -> List<Command<Reply>> {
  if round.is_finished() or round.open_piece() is not none { return [] }
  match round.question.ask {
    :neighbor(_) => [
      Command { id: Reply.inside(true), label: "Yes", keys: "y" },
      Command { id: Reply.inside(false), label: "No", keys: "n" },
    ]
    :route(_, table) => List.filled_by(table.size, index => Command {
      id: Reply.route(table[index]),
      label: "{table[index]}",
      keys: "{index + 1}",
    })
    else => []
  }
}
