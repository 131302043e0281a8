// A reference ball, which wears a little each time that a station compresses it.

pub type BallNumber = Int where it >= 1
pub type CompressionLimit = Int where it >= 1

pub data Ball { compression_limit: CompressionLimit, compressions: Int = 0 }
  where 0 <= compressions <= compression_limit
