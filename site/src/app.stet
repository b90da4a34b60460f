import widgets/dialog
import widgets/tooltips
import ./bookshelf { Bookshelf }
import ./desk/desk { Desk }
import ./game { Loss }
import ./papers/dossier { Dossier }
import ./papers/tray { Tray }
import ./rules/save { Save }
import ./scene/scene { Scene }
import ./status { Status }

// No reign, and no memoirs, are thrown away unless the player has been asked and has said yes.
claim before Save.crown_successor(_, _, _) { dialog.confirm returned true }

view Page() {
  <main class="light">
    <div class="sea">
      <div class="court">
        <header class="masthead">
          <h1>"The Shark’s Cabinet"</h1>
          <Status reign={game.reign}/>
          if game.notice is some(loss) { <SaveNotice loss={loss} week={game.reign.week}/> }
        </header>
        <div class="office">
          if game.turn == 0 { <Welcome/> }
          <Desk reign={game.reign}/>
          <Tray reign={game.reign}/>
        </div>
        <div class="picture">
          <Scene reign={game.reign} picked={game.picked} on.inspect={game.inspect(value)}/>
        </div>
      </div>
    </div>
    if game.reign.is_over() { <Bookshelf key={game.reign.seed()} reign={game.reign}/> }
    if game.inspected is some(tooth) {
      <Dossier reign={game.reign} tooth={tooth} on.close={game.inspect(none)}/>
    }
    <tooltips.Tooltips/>
  </main>
}

view SaveNotice(loss: Loss, week: Int) {
  <div class="save-notice alert warning" role="alert">
    <p>
      match loss {
        :later_moves => "The rest of the save couldn’t be loaded. You’re back in week {week}."
        :whole_save => {
          "The saved reign and the record couldn’t be read. "
          "You’re back at the start of the first reign."
        }
      }
    </p>
    <button on.click={game.dismiss_notice()}>"Dismiss"</button>
  </div>
}

view Welcome() {
  <p class="slip">
    <b>"You are the king, and your teeth are your ministers. "</b>
    "When there’s a scandal, shed one. There’s always another behind it, watching closely. "
    "You reign until somebody can prove that a disaster was yours."
  </p>
}
