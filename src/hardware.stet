// How fast a machine computes and transfers.
import json { Json }

// 100 is the ordinary machine by which researchers estimate their jobs, and 200 is twice as fast.
pub type SpeedPercent = Int where 1 <= it <= 10_000
pub type LinkSpeed = Int where 1 <= it <= 100_000_000_000

pub data Hardware is Json { speed_percent: SpeedPercent = 100, link_bytes_per_second: LinkSpeed }

// Returns the time to allow for a transfer. That's a quarter more than the link should need, and a
// minute to get started.
pub fn Hardware.transfer_time(self, bytes: Int) -> Duration {
  1m + 1s * (bytes * 5).ceil_div(@link_bytes_per_second * 4)
}
