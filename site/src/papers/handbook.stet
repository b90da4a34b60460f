// How to play.
import ../rules/chronicle { Precaution }
import ../rules/reign {
  bystander_cover, embarrassment, floss_fee, gold_crowns, handler_cover, medal_cover, weeks_buried,
  weeks_to_digest, xray_fee,
}
import ../scene/figure { Emblem }
import ../words/lessons
import ./folder { Folder }

pub view Handbook(on.close) {
  <Folder label="How to reign" on.close={on.close()}>
    <h2 tabindex="-1" autofocus>"How to reign"</h2>
    <p>
      "Each week, give an order and then hand out the credit or the blame. "
      "Scandals cost Majesty, and get worse every week. Last as long as you can."
    </p>
    <div>
      <h3>"Shedding a minister"</h3>
      <p>
        "The one who handled a disaster soaks up {handler_cover} of its cost, and anyone else {bystander_cover}, "
        "plus {medal_cover} for each medal. Swallowing soaks up all of it and destroys their papers, "
        "but takes {weeks_to_digest} weeks to digest. A gold crown alarms nobody, but you have only {gold_crowns}."
      </p>
    </div>
    <div>
      <h3>"They are watching"</h3>
      <p>
        "A row sees everything that you do to its minister. The other ministers also notice a swallowing, "
        "a colleague spat out for obeying you, and blame that fails to stick. Click any tooth to see what it has seen."
      </p>
    </div>
    <Lesson precaution={:written_orders}>
      "Learned when a minister is spat out for obeying you, or is saved by your signature. "
      "Blame won’t stick to anyone who holds the order, or a copy."
    </Lesson>
    <Lesson precaution={:copies}>
      "Learned when a minister is framed, or loses the credit. "
      "They copy every order given while they’re in the front row, and take the lot when they go."
    </Lesson>
    <Lesson precaution={:hiding}>
      "Learned when a minister is swallowed or flossed. They won’t give you the odds, "
      "and their disasters pass for triumphs until they float up {weeks_buried} weeks later."
    </Lesson>
    <div>
      <h3>"Doubtful triumphs"</h3>
      <p>
        "A triumph is doubtful if its handler hid bad news when you gave the order, until it’s X-rayed or its week to float up comes. "
        "The case against you lists each one, and says whether the evidence now out would prove it. "
        "A verdict warns you if it completes that proof, and so does carrying on when it’s due."
      </p>
    </div>
    <div>
      <h3>"The dentist"</h3>
      <p>
        "After any verdict you may see your dentist, for one treatment a week. You need more Majesty than it costs."
      </p>
      <ul class="treatments">
        <li>
          <b>"X-ray a doubtful triumph, {xray_fee} Majesty. "</b>
          "You alone learn the truth. A disaster that you find stays buried, and floats up on time."
        </li>
        <li>
          <b>"Floss a minister, {floss_fee} Majesty. "</b>
          "Their copies are destroyed, though they go on making more, and an original order still protects its handler. "
          "Their row sees a lesson in hiding bad news."
        </li>
        <li>
          <b>"Cap a former minister, one of your gold crowns. "</b>
          "Their papers stop being evidence for good, and nobody learns anything."
        </li>
      </ul>
    </div>
    <div>
      <h3>"Confessing"</h3>
      <p>
        "After any verdict you may also confess any disasters that you’ve found. You hand out the blame at once, "
        "without the extra {embarrassment} for a cover-up, and it never floats up. Your having taken the credit stops being evidence, "
        "but if the rest proves it, you fall."
      </p>
    </div>
    <div>
      <h3>"How it ends"</h3>
      <p>
        "Nobody can testify from inside you. Outside, one copy of a signed order proves that a disaster was yours. "
        "A former minister’s minutes are half a proof, and so is your having taken the credit. "
        "At no Majesty, an inquiry finds the proof by itself."
      </p>
    </div>
  </Folder>
}

view Lesson(precaution: Precaution, children: view()) {
  <div class="lesson">
    <Emblem precaution={precaution}/>
    <p><b>"{lessons.label(precaution)}. "</b>children()</p>
  </div>
}

pub view Legend() {
  <ul class="key" aria-label="What the teeth carry">
    for precaution in Precaution.all {
      <li><Emblem precaution={precaution}/>{lessons.label(precaution)}</li>
    }
  </ul>
}
