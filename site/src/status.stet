// What the king has left.
import ./rules/reign { Reign, max_majesty }

pub view Status(reign: Reign) {
  digesting = reign.weeks_until_hungry()

  <dl class="standing">
    <div><dt>"Week"</dt><dd>"{reign.week}"</dd></div>
    <div class="majesty">
      <dt>"Majesty"</dt>
      <dd>
        "{reign.majesty}"
        <span class="gauge"><span style.width="{100 * reign.majesty / max_majesty}%"></span></span>
      </dd>
    </div>
    <div><dt>"Gold crowns"</dt><dd>"{reign.crowns_left()}"</dd></div>
    <div>
      <dt>"Stomach"</dt>
      <dd>
        if digesting == 0 { "Empty" } else { "Full, {digesting} wk" }
      </dd>
    </div>
  </dl>
}
