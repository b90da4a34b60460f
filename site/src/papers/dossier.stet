// The file on one tooth: what it has seen, what it has learned and what it holds.
import ../rules/acts { Act }
import ../rules/chronicle { Precaution, Temperament, temperament }
import ../rules/jaw { Tooth }
import ../rules/reign { Reign }
import ../scene/figure { Emblem, Portrait }
import ../words/cast
import ../words/crises
import ../words/evidence
import ../words/lessons
import ../words/narration
import ./folder { Folder }

table character(temper: Temperament) -> Str {
  :nervous => "Nervous, and learns a lesson the first time."
  :steady  => "Steady, and learns a lesson the second time."
  :dim     => "Dim, and learns a lesson the third time."
}

pub view Dossier(reign: Reign, tooth: Tooth, on.close) {
  name = cast.full_name(reign.seed(), tooth)
  medals = reign.medals(tooth)
  flossings = reign.chronicle.weeks_of(:flossed, tooth)
  cappings = reign.chronicle.weeks_of(:capped, tooth)

  <Folder label="Dossier on {name}" on.close={on.close()}>
    <div class="subject">
      <Portrait reign={reign} tooth={tooth}/>
      <div>
        <p class="kicker">{narration.position(reign, tooth)}</p>
        <h2 tabindex="-1" autofocus>{name}</h2>
        <p class="remark">
          {character(temperament(reign.seed(), tooth))}
          if medals > 0 { " Has {medals.with_noun("medal", "medals")}." }
          if not flossings.is_empty() { " Flossed in {evidence.weeks(flossings)}." }
          if not cappings.is_empty() { " Capped in {evidence.weeks(cappings)}." }
        </p>
      </div>
    </div>
    <ul class="schooling">
      for precaution in Precaution.all {
        <Progress reign={reign} tooth={tooth} precaution={precaution}/>
      }
    </ul>
    <Holdings
      reign={reign}
      title="Holds your written order for"
      acts={reign.orders_held_by(tooth)}
    />
    <Holdings
      reign={reign}
      title="Has copies about these disasters"
      acts={reign.acts.filter(act => act.is_known_disaster() and act.copiers.has(tooth))}
    />
    <Holdings
      reign={reign}
      title="Lost these papers to the dentist"
      acts={reign.acts.filter(act => act.lost_by.has(tooth))}
    />
    <Memories reign={reign} tooth={tooth}/>
  </Folder>
}

view Progress(reign: Reign, tooth: Tooth, precaution: Precaution) {
  is_adopted = reign.chronicle.has_adopted(tooth, precaution)
  needed = temperament(reign.seed(), tooth).sightings_needed

  <li class.adopted={is_adopted}>
    <Emblem precaution={precaution}/>
    <b>{lessons.label(precaution)}</b>
    <small>
      if is_adopted {
        "Learned"
      } else {
        "Seen {reign.chronicle.sightings(tooth, precaution)} of {needed}"
      }
    </small>
  </li>
}

view Holdings(reign: Reign, title: Str, acts: List<Act>) {
  if acts.is_empty() { return }
  <div>
    <h3>{title}</h3>
    <p class="holdings">{acts.map(act => crises.title(reign, act)).join(", ")}</p>
  </div>
}

view Memories(reign: Reign, tooth: Tooth) {
  seen = reign.chronicle.events.filter(event => event.witnesses.has(tooth))

  <div>
    <h3>"Has witnessed"</h3>
    if seen.is_empty() and reign.jaw.seats(tooth) {
      <p>"Nothing yet, and thinks the world of you."</p>
    } else if seen.is_empty() {
      <p>"Nothing, and never saw it coming."</p>
    }
    <ol class="memories">
      for i, event in seen.reversed() key i {
        <li>
          <span><b>"Week {event.week}. "</b>"You {narration.account(reign, event)}."</span>
          if event.deed.lesson is some(lesson) { <Emblem precaution={lesson}/> }
        </li>
      }
    </ol>
  </div>
}
