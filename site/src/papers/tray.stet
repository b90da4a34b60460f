// The papers that lie under the desk.
import ../rules/reign { Reign }
import ./case_file { CaseFile }
import ./record { Record }

type Paper = record

pub view Tray(reign: Reign) {
  var open: Paper? = none

  if not reign.is_over() and not reign.acts.is_empty() { <CaseFile reign={reign}/> }
  <nav class="drawer" aria-label="Papers">
    <button on.click={@open = :record}>"Cabinet record"</button>
  </nav>
  if @open == :record { <Record reign={reign} on.close={@open = none}/> }
}
