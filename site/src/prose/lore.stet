// The customs, put into words.
import ../rules/customs { Taste }
import ../rules/protocol { Ceremony, Court }

// The place that a taste prizes most. It goes by the taste and not the court, so that it can't
// disagree with the count.
pub table prize(ceremony: Ceremony, taste: Taste) -> Str {
  :gate     | :head   => "the first arrival"
  :gate     | _       => "the last arrival"
  :bows     | :head   => "the deepest bow"
  :bows     | _       => "the slightest bow"
  :fire     | _       => "the warmest seat"
  :gifts    | :head   => "the largest gift"
  :gifts    | _       => "the smallest gift"
  :toasts   | :head   => "the longest toast"
  :toasts   | _       => "the shortest toast"
  :portrait | :middle => "the portrait’s center"
  :portrait | _       => "the portrait’s edge"
}

pub table motto(court: Court) -> Str {
  :aubrenne => "A man is exactly as high as others are bent."
  :lull     => "Nothing of importance has ever been on time."
  :hrimm    => "Show me who is warm, and I will show you who is king."
  :karsk    => "There is the vanguard, and there is the baggage."
  :oum      => "We are the humblest people on earth, by a wide margin."
}
