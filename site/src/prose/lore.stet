// The customs, put into words.
import ../rules/customs { Taste, custom_of }
import ../rules/protocol { Ceremony, Court }

// The place that a taste prizes most. It goes by the taste and not the court, so that it can't
// disagree with the count.
pub table prize(ceremony: Ceremony, taste: Taste) -> Str {
  :gate     | :head   => "the first arrival"
  :gate     | _       => "the last arrival"
  :bows     | :head   => "the deepest bow"
  :bows     | _       => "the slightest bow"
  :fire     | _       => "the warmest seat"
  :gifts    | :head   => "the largest gift"
  :gifts    | _       => "the smallest gift"
  :toasts   | :head   => "the longest toast"
  :toasts   | _       => "the shortest toast"
  :portrait | :middle => "the portrait’s center"
  :portrait | _       => "the portrait’s edge"
}

pub table motto(court: Court) -> Str {
  :aubrenne => "A man is exactly as high as others are bent."
  :lull     => "Nothing of importance has ever been on time."
  :hrimm    => "Show me who is warm, and I will show you who is king."
  :karsk    => "There is the vanguard, and there is the baggage."
  :oum      => "We are the humblest people on earth, by a wide margin."
}

// Why a court counts a ceremony as it does.
pub table maxim(court: Court, ceremony: Ceremony) -> Str? {
  :aubrenne | :bows     => "Rank is measured in other people’s spines."
  :aubrenne | :gifts    => "It is the size that counts, and not the thought."
  :aubrenne | :toasts   => "Great subjects take time."
  :aubrenne | :portrait => "The sun is not found at the edge of things."
  :lull     | :gate     => "Those who are early are, in effect, the staff."
  :lull     | :fire     => "The best seat is the one in which a man can doze."
  :lull     | :toasts   => "Nobody hurries over what he loves."
  :lull     | :portrait => "The eye should not be made to travel."
  :hrimm    | :gate     => "Only a nobody is left standing outdoors."
  :hrimm    | :fire     => "Words can lie, but warm feet cannot."
  :hrimm    | :gifts    => "A big gift keeps off more wind."
  :hrimm    | :toasts   => "A friend does not keep you from your drink."
  :karsk    | :gate     => "Ground belongs to whoever reaches it."
  :karsk    | :bows     => "A bow is a surrender, in proportion to its depth."
  :karsk    | :toasts   => "People are brief when they are frightened."
  :karsk    | :portrait => "Who holds the center holds the field."
  :oum      | :gate     => "The greatest soul holds the door."
  :oum      | :bows     => "One only bows to those whose vanity needs it."
  :oum      | :gifts    => "Least is given to him who lacks least."
  :oum      | :portrait => "True greatness is partly hidden by the frame."
  _         | _         => none
}

claim every court: Court {
  every ceremony: Ceremony {
    (maxim(court, ceremony) is none) == (custom_of(court, ceremony) is none)
  }
}

// Follows the facts about a ceremony with the court's maxim, if it counts that ceremony.
pub fn with_moral(facts: Str, court: Court, ceremony: Ceremony) -> Text {
  if maxim(court, ceremony) is some(moral) { "{facts} {moral}" } else { facts }
}

pub table ceremony_brief(ceremony: Ceremony) -> Str {
  :gate     => "The gate takes one carriage at a time."
  :bows     => "The Duchess has five bows in her, and no two alike."
  :fire     => "The hall has one fire, and a door that will not shut."
  :gifts    => "The treasury can spare five gifts a day, of rather different sizes."
  :toasts   => "The Duchess gives five toasts, and tires as she goes."
  :portrait => "The painter regrets that a picture has only one center."
}
