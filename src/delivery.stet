// Works out how many tries the links need to meet a delivery target.
import ./network { Quality, Target }
import ./timetable { Tries }

// Chances are worked to 18 decimal places. A loss is rounded up, and the loss that's allowed is
// rounded down, so that nothing looks better than it is.
const certain = 1_000_000_000_000_000_000
const thousandth_of_a_percent = certain / 100_000

type Chance = Int where 0 <= it <= certain

// The fewest tries that lose no more than a link's share of what the target allows, on a route with
// this many lossy links.
pub fn tries_needed(target: Target, quality: Quality, lossy_links: Int) -> Tries {
  share = (certain - target * thousandth_of_a_percent) / lossy_links
  var tries: Tries = 1, loss = lost_again(certain, quality)
  while loss > share {
    tries += 1
    loss = lost_again(loss, quality)
  }

  tries
}

// The chance that a packet is still lost after one more try.
fn lost_again(loss: Chance, quality: Quality) -> Chance {
  Chance((i128(loss) * (100 - quality) + 99) / 100)
}
