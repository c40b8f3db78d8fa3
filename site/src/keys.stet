// The keys that answer a question whose answer is chosen and not typed.
import widgets/shortcuts { Command }
import ./rules/question { Reply, Sides }
import ./rules/round { Round }
import ./words/explaining

pub fn commands(round: Round) -> List<Command<Reply>> {
  if round.is_finished() or round.open_piece() is not none { return [] }
  match round.question.ask {
    :neighbor(_) => [
      Command { id: Reply.inside(true), label: "Yes", keys: "y" },
      Command { id: Reply.inside(false), label: "No", keys: "n" },
    ]
    :two_masks(_, _) => Sides.all.map(sides => Command {
      id: Reply.sides(sides),
      label: explaining.reply_text(:sides(sides)),
      keys: "{Int(sides) + 1}",
    })
    :route(_, table) => List.filled_by(table.size, index => Command {
      id: Reply.route(table[index]),
      label: "{table[index]}",
      keys: "{index + 1}",
    })
    else => []
  }
}
