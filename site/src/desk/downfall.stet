// The last front page of a reign.
import ../game
import ../rules/acts { Act }
import ../rules/reign { Reign }
import ../words/crises
import ../words/evidence
import ./newspaper { FrontPage }

table epithet(weeks: Int) -> Str {
  0..=9   => "the Brief"
  10..=19 => "the Loose-Toothed"
  20..=29 => "the Slippery"
  30..=39 => "the Plausibly Deniable"
  else    => "the Great Whitewash"
}

pub view Downfall(reign: Reign, act: Act) {
  <FrontPage stamp="Proof" is_good={false} headline="It Was the King">
    "“{crises.plan_of(reign, act).order},” he ordered in week {act.week}, during {crises.affair(reign, act)}. "
    if act.outcome == :exposed { "It was a disaster, and was passed off as a triumph. " }
    if act.outcome == :confessed { "It was a disaster, as he himself confessed. " }
    {evidence.proof(reign, act)}
  </FrontPage>
  <div class="epitaph">
    <p class="kicker">"History will call you"</p>
    <p class="epithet">"King Shark {epithet(reign.week)}"</p>
    <dl>
      <div><dt>"Weeks reigned"</dt><dd>"{reign.week}"</dd></div>
      <div><dt>"Ministers shed"</dt><dd>"{reign.jaw.shed.size}"</dd></div>
      <div><dt>"Your longest reign"</dt><dd>"{max(game.longest, reign.week)}"</dd></div>
    </dl>
  </div>
  <button class="primary" on.click={read_memoirs()}>"Read the memoirs"</button>
  <button on.click={game.crown_successor()}>"Crown a new king"</button>
}

fn read_memoirs() {
  Window.focus("memoirs-title")
  Window.scroll_to("memoirs")
}
