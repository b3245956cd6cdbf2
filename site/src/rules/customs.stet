// What each court counts. Nothing in the game can change this.
import ./protocol { Ceremony, Court, Place }

// The part of the row that a court thinks best.
pub type Taste = head | foot | middle | edges

pub data Custom { taste: Taste, is_chief: Bool = false }

pub table custom_of(court: Court, ceremony: Ceremony) -> Custom? {
  :aubrenne | :bows     => Custom { taste: :head, is_chief: true }
  :aubrenne | :gifts    => Custom { taste: :head }
  :aubrenne | :toasts   => Custom { taste: :head }
  :aubrenne | :portrait => Custom { taste: :middle }
  :lull     | :gate     => Custom { taste: :foot, is_chief: true }
  :lull     | :fire     => Custom { taste: :head }
  :lull     | :toasts   => Custom { taste: :head }
  :lull     | :portrait => Custom { taste: :middle }
  :hrimm    | :gate     => Custom { taste: :head }
  :hrimm    | :fire     => Custom { taste: :head, is_chief: true }
  :hrimm    | :gifts    => Custom { taste: :head }
  :hrimm    | :toasts   => Custom { taste: :foot }
  :karsk    | :gate     => Custom { taste: :head, is_chief: true }
  :karsk    | :bows     => Custom { taste: :head }
  :karsk    | :toasts   => Custom { taste: :foot }
  :karsk    | :portrait => Custom { taste: :middle }
  :oum      | :gate     => Custom { taste: :foot }
  :oum      | :bows     => Custom { taste: :foot, is_chief: true }
  :oum      | :gifts    => Custom { taste: :foot }
  :oum      | :portrait => Custom { taste: :edges }
  _         | _         => none
}

pub const full_marks = 4

pub type Marks = Int where 0 <= it <= full_marks

pub fn Custom.marks(self, place: Place) -> Marks {
  match @taste {
    :head => full_marks - place
    :foot => place
    :middle => full_marks - 2 * (place - 2).abs()
    :edges => 2 * (place - 2).abs()
  }
}

pub type Honor = Int where 0 <= it <= 2 * full_marks

// A court's chief custom counts double.
pub fn Custom.honor(self, place: Place) -> Honor {
  spec row = match @taste {
    :head => [4, 3, 2, 1, 0]
    :foot => [0, 1, 2, 3, 4]
    :middle => [0, 2, 4, 2, 0]
    :edges => [4, 2, 0, 2, 4]
  }

  claim result == row[place] * if @is_chief { 2 } else { 1 }

  if @is_chief { 2 * @marks(place) } else { @marks(place) }
}

// Every court has one chief custom.
claim every court: Court {
  Ceremony.all.count(ceremony => custom_of(court, ceremony) is some(custom) and custom.is_chief)
    == 1
}

// These are the three customs that the brief names.
claim custom_of(:aubrenne, :bows) == Custom { taste: :head, is_chief: true }
claim custom_of(:lull, :gate) == Custom { taste: :foot, is_chief: true }
claim custom_of(:hrimm, :fire) == Custom { taste: :head, is_chief: true }
