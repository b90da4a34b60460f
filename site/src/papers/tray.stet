// The papers that lie under the desk.
import widgets/dialog
import ../game
import ../rules/reign { Reign }
import ./case_file { CaseFile }
import ./handbook { Handbook, Legend }
import ./record { Record }

type Paper = handbook | record

pub view Tray(reign: Reign) {
  var open: Paper? = none

  is_under_way = not reign.is_over() and not reign.acts.is_empty()

  if is_under_way { <CaseFile reign={reign}/> }
  <nav class="drawer" aria-label="Papers">
    <button on.click={@open = :handbook}>"How to reign"</button>
    <button on.click={@open = :record}>"Cabinet record"</button>
    if is_under_way { <button on.click={game.abdicate()}>"Abdicate"</button> }
  </nav>
  <Legend/>
  if @open == :handbook { <Handbook on.close={@open = none}/> }
  if @open == :record { <Record reign={reign} on.close={@open = none}/> }
  <dialog.ConfirmDialog/>
}
