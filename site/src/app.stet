import ./bookshelf { Bookshelf }
import ./desk/desk { Desk }
import ./game
import ./scene/scene { Scene }
import ./status { Status }

view Page() {
  <main class="light">
    <div class="sea">
      <div class="court">
        <header class="masthead">
          <h1>"The Shark’s Cabinet"</h1>
          <Status reign={game.reign}/>
        </header>
        <div class="picture"><Scene reign={game.reign} picked={game.picked}/></div>
        <Desk reign={game.reign}/>
      </div>
    </div>
    if game.reign.is_over() { <Bookshelf key={game.reign.seed()} reign={game.reign}/> }
  </main>
}
