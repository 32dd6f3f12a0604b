// The game in progress, which is saved in the browser.
import storage
import ./rules/circus { Circus }

var first_seed = new_seed()

live store = storage.slot("circus", Circus(@first_seed))

pub live circus = @store.value
pub live season = @circus.season()

fn new_seed() -> u32 { u32(Random.below(1 << 32)) }
