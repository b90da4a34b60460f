// The king's desk, which has whatever he has to decide next.
import ../rules/reign { Reign }
import ./aftermath { Aftermath }
import ./briefing { Briefing }
import ./downfall { Downfall }
import ./newspaper { News }
import ./verdict { Blame, Credit }

pub view Desk(reign: Reign) {
  <section class="desk" aria-label="Your desk">
    match reign.stage {
      _ if reign.downfall() is some(act) => <Downfall reign={reign} act={act}/>
      :briefing => <Briefing reign={reign}/>
      :credit => {
        <News reign={reign}/>
        <Credit reign={reign}/>
      }
      :blame => {
        <News reign={reign}/>
        <Blame reign={reign}/>
      }
      :aftermath => <Aftermath reign={reign}/>
    }
  </section>
}
