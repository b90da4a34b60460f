// Reigns that tests start from. The files in old_saves/ are as browsers have stored them, one for
// each way of falling and one with the dentist. old_saves.tests checks that they still replay as
// they were played, so don't regenerate them to make a test pass.
import json
import ./rules/save { Save }

pub const minutes: Str = embed "old_saves/minutes.json"
pub const signed_copy: Str = embed "old_saves/signed_copy.json"
pub const inquiry: Str = embed "old_saves/inquiry.json"
pub const cover_up: Str = embed "old_saves/cover_up.json"

// This one has five flossings from when they cost 4. It ends at no Majesty, so the king would be
// back on his throne if they were ever refunded.
pub const old_floss: Str = embed "old_saves/old_floss.json"

pub fn decoded(stored: Str) -> Save {
  json.try_decode<Save>(stored) else panic("a save can't be read")
}

// Drill buries the disasters of weeks 5 and 6, and the last move brings the king down in week 7.
pub const twice_buried = Save {
  seed: 216,
  moves: [
    :order(:timid, :surface), :blame(:tides, :swallow), :carry_on, :order(:timid, :surface),
    :take_credit, :carry_on, :order(:bold, :food), :take_credit, :carry_on, :order(:bold, :surface),
    :take_credit, :carry_on, :blame(:surface, :gild), :carry_on, :order(:timid, :treasury),
    :take_credit, :carry_on, :order(:sharkish, :treasury), :give_credit(:tides), :carry_on,
  ],
}
