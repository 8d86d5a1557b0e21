// The tests that run the real main on a simulated machine are in scenes/, with a file for each
// subject.
import ./fakes { FakePuncher, FakeFinder }
import ./holes { HolePuncher }
import ./sparse { HoleFinder }

pub fn main_with_fake_holes() -> u8 {
  with HolePuncher = FakePuncher {}, HoleFinder = FakeFinder {} { main() }
}
