// Whole reigns as browsers have stored them, one for each way of falling and one with the dentist.
// old_saves.tests checks that they still replay as they were played, and other tests start from
// positions in them. Don't regenerate these files to make a test pass.
import json
import ./rules/save { Save }

pub const minutes: Str = embed "old_saves/minutes.json"
pub const signed_copy: Str = embed "old_saves/signed_copy.json"
pub const inquiry: Str = embed "old_saves/inquiry.json"
pub const cover_up: Str = embed "old_saves/cover_up.json"

// This one has five flossings from when they cost 4. It ends at no Majesty, so the king would be
// back on his throne if they were ever refunded.
pub const old_floss: Str = embed "old_saves/old_floss.json"

pub fn decoded(stored: Str) -> Save {
  json.try_decode<Save>(stored) else panic("a save can't be read")
}
