// The king's desk, which has whatever he has to decide next.
import ../rules/reign { Reign }
import ./briefing { Briefing }
import ./newspaper { News }

pub view Desk(reign: Reign) {
  <section class="desk" aria-label="Your desk">
    match reign.stage {
      :briefing => <Briefing reign={reign}/>
      else => <News reign={reign}/>
    }
  </section>
}
