// The pieces that each of the desk's papers is made from.
import ../game
import ../rules/chronicle { Deed }
import ../rules/jaw { Post, Tooth }
import ../rules/reign { Move, Reign }
import ../scene/dentist { DentistPortrait }
import ../scene/figure { Portrait }
import ../words/cast
import ../words/patter

pub view Speech(reign: Reign, tooth: Tooth, words: Str, about: Str) {
  <div class="speech">
    <Portrait reign={reign} tooth={tooth}/>
    <p>
      <q>{words}</q>
      <small>"{cast.full_name(reign.seed(), tooth)}, {about}"</small>
    </p>
  </div>
}

pub view Patter(treatment: Deed?, words: Str) {
  <div class="speech patter">
    <DentistPortrait treatment={treatment}/>
    <p><q>{words}</q><small>{patter.dentist}</small></p>
  </div>
}

pub view Picker(reign: Reign, question: Str) {
  <fieldset class="picker">
    <legend>{question}</legend>
    for post in Post.all {
      minister = reign.jaw.minister(post)
      name = cast.surname(reign.seed(), minister)
      <label style.--post={figure.color(post)}>
        <input
          type="radio"
          name="minister"
          aria-label="{name}, {post.title}"
          checked={game.picked == post}
          on.change={game.pick(post)}
        />
        <Portrait reign={reign} tooth={minister}/>
        <span>{name}</span>
        if reign.stage == :blame and reign.holds_order(post) { <b class="seal">"In writing"</b> }
      </label>
    }
  </fieldset>
}

// A button that makes a move. `figure` is what's at stake, and the children say what else follows.
// With no `move`, it only shows what's missing.
pub view Choice(move: Move?, title: Str, figure: Str, children: view()) {
  <button
    class="choice"
    disabled={not (move is some(offered) and game.reign.allows(offered))}
    on.click={if move is some(chosen) { game.play(chosen) }}
  >
    <strong>{title}</strong>
    <span class="stakes">{figure}</span>
    <small>children()</small>
  </button>
}

// The words on a button that warn of the reign's end.
pub view Fatal(children: view()) {
  <b class="fatal">children()</b>
}
