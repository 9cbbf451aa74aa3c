// The world that the page shows.
import ../world { World }

pub var world = World()

pub fn advance(seconds: F64) { @world.advance(seconds) }
