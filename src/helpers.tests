// Values that the tests of several modules need.
import time
import ./version

pub fn date(text: Str) -> time.Date { time.Date.read(text) else panic("that's a date") }

pub fn version_of(text: Str) -> version.Version {
  version.read(text) else panic("that's a version")
}
