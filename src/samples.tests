// Spacecraft that several modules' tests use.
import ./craft { Craft }

pub const satellite_file: [u8] = embed "../examples/satellite.json"

pub fn satellite() -> Craft {
  craft.read(satellite_file) catch e { panic("{e.message}") }
}
