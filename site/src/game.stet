// The game in progress: whose map this is, what has been done on it, and which district is in hand.
import json { Json }
import router
import storage
import ./rules/journey { Journey }
import ./rules/land { Land }
import ./rules/place { clearing }

// Everything that's saved in the browser.
data Atlas { journeys: Map<Text, Journey> = Map() }
Atlas is Json

live atlas = storage.slot("atlas", Atlas {})

pub live seed = router.query("seed") else "heron"
pub live land = Land(@seed)
pub live journey = @atlas.value.journeys.get(@seed) else Journey(@seed)

// The district that the player is working on, or looking at.
pub var focus = clearing
