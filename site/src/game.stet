// The page's state, which is the saved game and the reign that it replays to.
import storage
import widgets/dialog
import ./rules/jaw { Post, Tooth }
import ./rules/reign { Move }
import ./rules/save { Save, read_save }

const pause_between_moves = 400ms

// What couldn't be loaded from a damaged save.
pub type Loss = later_moves | whole_save

var chosen: Post? = none
pub var inspected: Tooth? = none
var is_notice_dismissed = false

live saved =
  storage.slot("reign", Save {}, from_text: read_save, on.outside_change: follow_other_tab())

live replay = @saved.value.replay()

// The views get only what the king has been told, so none of them can give a cover-up away.
pub live reign = @replay.reign.as_told()
tested claim @reign.is_over() or @reign.acts.all(act => act.outcome != :buried)

pub live turn = @replay.turn
pub live longest = @saved.value.longest

// A move or a new reign leaves a sound save, so either one takes the notice away. If the stored
// text becomes unreadable while a reign is open, the slot keeps that reign, and nothing has been
// lost.
pub live notice: Loss? = if @is_notice_dismissed {
  none
} else if @saved.is_unreadable and @saved.found is none {
  :whole_save
} else if @turn < @saved.value.moves.size {
  :later_moves
} else {
  none
}

// The post that the next move is aimed at. Until the player picks one, it's the obvious one.
pub live picked: Post = @chosen else match @reign.stage {
  :briefing => @reign.crisis(@reign.week).post
  else => @reign.matter().handler.post
}

pub fn pick(post: Post) { @chosen = post }

pub fn inspect(tooth: Tooth?) { @inspected = tooth }

pub fn dismiss_notice() {
  @is_notice_dismissed = true
  Window.focus("desk-title")
}

fn clear_selection() {
  @chosen = none
  @inspected = none
}

// Whatever the player was in the middle of deciding, it was about a position that has gone.
fn follow_other_tab() {
  clear_selection()
  @is_notice_dismissed = false
  abdicate.stop()
  crown_successor.stop()
}

pub action play(move: Move) {
  skip if running

  seen = @saved.value
  @saved.change(it => it.add(move, seen))
  clear_selection()
  Window.focus("desk-title")

  // On a phone the mouth is above the desk, and the player should see the row move up.
  if @reign.stage == :aftermath { Window.scroll("html", 0, 0) }

  // The pause keeps the second half of a double click from making the next decision too.
  await sleep(pause_between_moves)
}

pub action crown_successor() {
  skip if running

  // The second half of a double click on the reign's last move isn't meant for this button.
  if play.running { return }

  seen = @saved.value
  is_sure = await dialog.confirm(
    "Crown a new king?",
    detail: "The memoirs will be lost, and a new reign will begin.",
    accept: "Long live the king",
    decline: "Keep the memoirs",
    is_destructive: true,
  )
  if is_sure { replace_reign(seen) }
}

pub action abdicate() {
  skip if running

  // The answer is about the reign that was on the screen when the question was put.
  seen = @saved.value
  is_sure = await dialog.confirm(
    "Abdicate?",
    detail: "This reign will be forgotten, and a new one will begin.",
    accept: "Give up the crown",
    decline: "Cling on",
    is_destructive: true,
  )
  if is_sure { replace_reign(seen) }
}

fn replace_reign(seen: Save) {
  seed = u32(Random.below(Int(u32.max_value())))
  @saved.change(it => it.crown_successor(seed, seen))
  clear_selection()
  Window.focus("desk-title")
}
