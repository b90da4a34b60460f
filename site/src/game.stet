// The page's state, which is the saved game and the reign that it replays to.
import storage
import ./rules/save { Save }

live saved = storage.slot("reign", Save {})

pub live reign = @saved.value.reign()
