// The memoirs, on a shelf, with one of them open.
import ./rules/reign { Reign }
import ./scene/figure { Portrait }
import ./scene/shark { Head }
import ./words/cast
import ./words/memoirs { Memoir }

fn byline(reign: Reign, book: Memoir) -> Text {
  if book.author is some(author) { cast.full_name(reign.seed(), author) } else { "The Former King" }
}

fn binding(book: Memoir) -> Literal {
  if book.author is some(author) { figure.color(author.post) } else { "#c9d6de" }
}

pub view Bookshelf(reign: Reign) {
  var open = 0
  live books = memoirs.library(reign)

  fn take_down(index: Int) {
    @open = index
    Window.scroll_into_view("open-book")
  }

  <section id="memoirs" class="library" aria-labelledby="memoirs-title">
    <p class="kicker">"Out now, in {@books.size} volumes"</p>
    <h2 id="memoirs-title" tabindex="-1">"The Memoirs"</h2>
    <div class="shelf">
      for i, book in @books key i {
        <button
          class="spine"
          style.--binding={binding(book)}
          aria-pressed={i == @open}
          aria-label="{book.title}, by {byline(reign, book)}"
          on.click={take_down(i)}
        >
          <span>{book.title}</span>
        </button>
      }
    </div>
    <OpenBook reign={reign} book={@books[@open]}/>
  </section>
}

view OpenBook(reign: Reign, book: Memoir) {
  <article id="open-book" class="book" style.--binding={binding(book)} aria-live="polite">
    <header class="cover">
      <h3>{book.title}</h3>
      if book.author is some(author) {
        <Portrait reign={reign} tooth={author}/>
      } else {
        <svg viewBox="-20 0 840 710" width="200" aria-hidden="true"><Head mood={:smug}/></svg>
      }
      <p class="byline">{byline(reign, book)}</p>
    </header>
    <div class="leaf">
      for i, paragraph in book.paragraphs key i { <p>{paragraph}</p> }
    </div>
  </article>
}
