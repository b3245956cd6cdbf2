// What the courts write back.
import ../rules/customs { Taste, custom_of }
import ../rules/demands { Demand }
import ../rules/dispatch { Dispatch }
import ../rules/plan { Plan }
import ../rules/protocol { Ceremony, Court, Day }
import ./lore { prize }
import ./names { ceremony_name, court_name }

pub table sovereign(court: Court) -> Str {
  :aubrenne => "Soleil XIX, Emperor"
  :lull     => "The Senate (those awake)"
  :hrimm    => "Sigrun, Queen"
  :karsk    => "The General Staff"
  :oum      => "The Mother Inferior"
}

// `day` is that of the dispatch that's being answered.
pub table acknowledgment(court: Court, day: Day) -> Str {
  :aubrenne | :monday  => "We have had your letter set to music."
  :aubrenne | :tuesday => "We were so pleased by your letter that We nearly stood up."
  :aubrenne | _        => "We have ordered a medal of the peace, with Ourself on both sides."
  :lull     | :monday  => "Your letter came indecently soon, but we have forgiven it."
  :lull     | :tuesday => "A vote of thanks has been put down for the spring after next."
  :lull     | _        => "We have now sat three nights running. Several members have been carried home."
  :hrimm    | :monday  => "A good letter. It burned for nearly a minute."
  :hrimm    | :tuesday => "I read your letter to the hall. We shall hear the cheers when they thaw."
  :hrimm    | _        => "Finish this and come home. Bring coal."
  :karsk    | :monday  => "Report received. Contained an adjective. Do not let it recur."
  :karsk    | :tuesday => "Position noted. Flag moved on map."
  :karsk    | _        => "If peace is unavoidable, win it."
  :oum      | :monday  => "Your letter tempted us to pride, and we resisted magnificently."
  :oum      | :tuesday => "We rang the small bell for you, which is the greater honor."
  :oum      | _        => "We have told nobody of your modesty, except the pilgrims."
}

// What it was in yesterday's dispatch that provoked the demand.
pub fn grounds(demand: Demand, yesterday: Plan) -> Text {
  occasion = ceremony_name(demand.ceremony)
  match demand.wish {
    :attend => "But peacocks, during {occasion}? What were you not meant to see?"
    :outdo(rival) => "But you say that {court_name(rival)} missed {occasion}. What use is an honor that he does not have to watch?"
    :beside(rival) => "You say that {court_name(rival)} did poorly at {occasion}. The contrast would show better at close range."
    :banish(rival) => "You say that {court_name(rival)} did poorly at {occasion}. You should not be seen in such company."
    :best_place if not yesterday.day.holds(demand.ceremony) =>
      "Now comes the matter of {occasion}, and the world will be watching."
    :best_place if Dispatch(yesterday, demand.court).about(demand.ceremony).is_empty() =>
      "But you are strangely silent about {occasion}."
    :best_place => "But by your own account, {occasion} left room for improvement."
  }
}

pub fn terms(demand: Demand) -> Text {
  occasion = ceremony_name(demand.ceremony)
  condition = match (demand.wish, custom_of(demand.court, demand.ceremony)) {
    (:best_place, some(custom)) => "have {prize(demand.ceremony, custom.taste)}"
    (:outdo(rival), some(custom)) =>
      "{beat(demand.ceremony, custom.taste)} {court_name(rival)}, with both present"
    (:beside(rival), _) => "be next to {court_name(rival)} at {occasion}"
    (:banish(rival), _) => "be at {occasion} while {court_name(rival)} is with the peacocks"
    else => "be present at {occasion}"
  }

  "{court_name(demand.court)} must {condition}."
}

table beat(ceremony: Ceremony, taste: Taste) -> Str {
  :gate     | :head   => "arrive before"
  :gate     | _       => "arrive after"
  :bows     | :head   => "get a deeper bow than"
  :bows     | _       => "get a slighter bow than"
  :fire     | _       => "sit nearer the fire than"
  :gifts    | :head   => "get a larger gift than"
  :gifts    | _       => "get a smaller gift than"
  :toasts   | :head   => "get a longer toast than"
  :toasts   | _       => "get a shorter toast than"
  :portrait | :middle => "be painted nearer the center than"
  :portrait | _       => "be painted nearer the edge than"
}
