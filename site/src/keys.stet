// The keys that answer a question whose answer is chosen and not typed.
import widgets/shortcuts { Command }
import ./rules/question { Question, Reply }
import ./session
import ./words/explaining

var listener = shortcuts.Listener()

pub fn commands(asked: Question) -> List<Command<Reply>> {
  choices = asked.choices()
  List.filled_by(choices.size, index => Command {
    id: choices[index],
    label: explaining.reply_text(choices[index]),
    keys: match choices[index] {
      :inside(true) => "y"
      :inside(false) => "n"
      else => "{index + 1}"
    },
  })
}

// Gives the answer that this key stands for, if the choices are on show.
pub fn press(key: KeyEvent) {
  round = session.current.round
  is_choosing = not round.is_finished() and not round.awaits_typing()
  reply = @listener.press(key, if is_choosing { commands(round.question) } else { [] }) else return
  session.choose(reply)
}
