// The latest missed questions, counted by slip and listed so that each can be looked at again.
import fields
import extra/data_table
import widgets/dialog
import ../rules/diagnosis
import ../rules/learner { Mistake }
import ../rules/question { Question }
import ../words/asking
import ../words/explaining
import ./devices { Scene }
import ./open_in_explore { OpenForFree }
import ./review { Review }

data Row { position: Int, asked: Text, about: Text, yours: Text, answer: Text, slip: Text }
pub Row is fields.Fields

fn row_for(position: Int, mistake: Mistake) -> Row {
  asked = mistake.question
  slip = diagnosis.examine(asked, mistake.reply)?.slip else :unclear
  Row {
    position,
    asked: asking.kind_name(asked.kind()),
    about: subjects(asked).join("\n"),
    yours: explaining.reply_text(mistake.reply),
    answer: explaining.reply_text(asked.answer()),
    slip: explaining.slip_name(slip),
  }
}

// The packet or the devices that a question was about, as it showed them.
fn subjects(asked: Question) -> List<Text> {
  device = asking.device_text(asked.host, asked.length, asked.form)
  match asked.ask {
    :route(destination, _) => ["{destination}"]
    :neighbor(other) if asking.could_be_device(other, asked.length) => [
      device,
      asking.device_text(other, asked.length, asked.form),
    ]
    :two_masks(other, length) => [device, asking.device_text(other, length, asked.form)]
    else => [device]
  }
}

// The commonest slip comes first.
fn tally(rows: [Row]) -> List<(Text, Int)> {
  var counts = Map<Text, Int>()
  for row in rows { counts.get_or_insert(row.slip, 0) += 1 }
  counts.map((slip, count) => (slip, count)).sorted_by(entry => -entry.1)
}

pub view Mistakes(mistakes: [Mistake]) {
  var opened: Mistake? = none
  live rows = List.filled_by(mistakes.size, position => row_for(position, mistakes[position]))

  <section class="panel mistakes">
    <h2>"Recent misses"</h2>
    if @rows.is_empty() {
      <p class="empty">"None yet. When you miss a whole question, it’s kept here with its bits."</p>
    } else {
      <Tally counts={tally(@rows)}/>
      <MistakeTable rows={@rows} on.open={@opened = mistakes.get(value)}/>
    }
  </section>
  if @opened is some(mistake) {
    <dialog.Dialog class="replay" aria-label="A missed question" on.close={@opened = none}>
      <div class="again">
        <header>
          <h2>{asking.title(mistake.question)}</h2>
          // Leaving Progress closes the miss.
          <OpenForFree asked={mistake.question} reply={mistake.reply}/>
        </header>
        <Scene asked={mistake.question}/>
        <Review asked={mistake.question} reply={mistake.reply}>
          <button autofocus on.click={@opened = none}>"Close"</button>
        </Review>
      </div>
    </dialog.Dialog>
  }
}

view Tally(counts: [(Text, Int)]) {
  <ul class="tally">
    for (slip, count) in counts key slip {
      <li>
        <span>{slip}</span>
        <strong>"{count}"</strong>
        <i style.width="{100 * count / counts[0].1}%"></i>
      </li>
    }
  </ul>
}

view MistakeTable(rows: List<Row>, on.open: Int) {
  live columns = [
    data_table.column("asked", "Question"),
    data_table.column("about", "About", sortable: false, cell_class: "mono"),
    data_table.column("yours", "Yours", sortable: false, cell_class: "mono"),
    data_table.column("answer", "Answer", sortable: false, cell_class: "mono"),
    data_table.column("slip", "Slip"),
  ]
  live table = data_table.table(rows, row => "{row.position}", @columns)

  <data_table.Table table={@table} label="Recent misses">
    view cell(row, field) {
      if field == "slip" {
        <button class="link" on.click={on.open(row.position)}>{row.slip}</button>
      } else if field == "about" {
        <div class="subjects">
          for index, subject in row.about.lines() key index { <p>{subject}</p> }
        </div>
      } else {
        "{@table.cell_text(row, field)}"
      }
    }
  </data_table.Table>
  <data_table.Footer table={@table}/>
}
