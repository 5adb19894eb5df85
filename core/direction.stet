// Which way a value lies from the estimate.

pub type Direction = below | above

pub table Direction.opposite(self) -> Direction {
  :below => :above
  :above => :below
}
