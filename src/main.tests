// The tests that run the real main on a simulated machine are in scenes/, with a file for each
// subject.
import ./fakes { FakeHoles, FakeSparse }
import ./holes { Holes }
import ./sparse { Sparse }

pub fn main_with_fake_holes() -> u8 {
  with Holes = FakeHoles {}, Sparse = FakeSparse {} { main() }
}
