// The Cabinet record, which lists every order so far.
import fields
import extra/data_table
import ../rules/acts { Act, Outcome }
import ../rules/reign { Reign }
import ../words/cast
import ../words/crises
import ../words/evidence
import ./folder { Folder }

pub data Entry {
  week: Int,
  crisis: Text,
  handler: Text,
  order: Text,
  outcome: Text,
  evidence: Text,
}

pub Entry is fields.Fields

// Until the king falls, the reign that he's told of has nothing buried in it but what he has found.
table outcome_label(outcome: Outcome) -> Str {
  :triumph   => "Triumph"
  :disaster  => "Disaster"
  :buried    => "Buried"
  :found     => "Buried"
  :exposed   => "Cover-up"
  :confessed => "Confessed"
}

fn entry(reign: Reign, act: Act) -> Entry {
  Entry {
    week: act.week,
    crisis: crises.title(reign, act),
    handler: cast.surname(reign.seed(), act.handler),
    order: if act.is_written { "Written" } else { "Spoken" },
    outcome: outcome_label(act.outcome),
    evidence: if act.outcome == :triumph { "" } else { evidence.describe(reign, act).join(", ") },
  }
}

pub view Record(reign: Reign, on.close) {
  live entries = reign.acts.map(act => entry(reign, act))
  live columns = [
    data_table.column("crisis", "Crisis"),
    data_table.column("week", "Week"),
    data_table.column("handler", "Handled by"),
    data_table.column("order", "Order"),
    data_table.column("outcome", "Outcome"),
    data_table.column("evidence", "Evidence at large", cell_class: "wrap"),
  ]
  live table = data_table.table(@entries, it => "{it.week}", @columns, default_sort: "-week")

  <Folder is_wide={true} label="The Cabinet record" on.close={on.close()}>
    <h2 tabindex="-1" autofocus>"The Cabinet record"</h2>
    if @entries.is_empty() {
      <p>"You haven’t given an order yet. Your record will never be better."</p>
    } else {
      <data_table.Table table={@table} label="Orders">
        view cell(row, field) {
          text = @table.cell_text(row, field)
          if field == "outcome" { <b data-outcome={text}>{text}</b> } else { {text} }
        }
      </data_table.Table>
      <data_table.Footer table={@table}/>
    }
  </Folder>
}
