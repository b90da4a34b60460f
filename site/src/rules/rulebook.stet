// The rules as the brief and the handbook give them, for the claims about a reign. None of this
// runs. It repeats what the game works out in other ways, so that a slip in the game isn't shared.
import ./acts { Act }
import ./jaw { Post, Tooth }
import ./reign { Reign }

pub spec fn has_it_in_writing(tooth: Tooth, act: Act) -> Bool {
  act.is_written and (tooth == act.handler or act.copiers.has(tooth))
}

// This is about the act that's in the news.
pub spec fn is_protected(reign: Reign, post: Post) -> Bool {
  reign.matter < reign.acts.size
    and has_it_in_writing(reign.jaw.minister(post), reign.acts[reign.matter])
}

// All that can happen to an act, once it's done, is that a buried disaster comes to light.
pub spec fn is_same_act(was: Act, now: Act) -> Bool {
  now == was or (was.outcome == :buried and now == Act { ..was, outcome: :exposed })
}
