// Packs all that a win asks for, but its demands, into columns of numbers. Each ceremony has a
// score in each column, and the six have to add up to a goal.
import ./cards { cards_apart, cards_apart_at }
import ./demands { Demand }
import ./plan { Plan }
import ./protocol { Ceremony, Court }
import ./ranking { honor, tally }
import ./win { Limit, is_win }

// Each judge, paired with each of his four rivals.
const rivalries: List<(Court, Court)> = Court.all.flat_map(
  judge => Court.all.filter(rival => rival != judge).map(rival => (judge, rival))
)

// The first two columns count cards, from the stage and from the morning. Then each rivalry has
// one, with the judge's margin over the rival.
const from_stage = 0
const from_morning = 1
const first_margin = 2
pub const columns = 22

// An array's size can't be worked out from a list's.
claim columns == first_margin + rivalries.size

pub type Column = Int where 0 <= it < columns
pub type Score = Int where -1000 <= it <= 1000
pub type Scores = [Score; columns]

// A card outweighs any margin, so that lineups are bundled by their cost before anything else.
const card_score = -30

// What one ceremony of `tried` adds to each column.
pub fn scores(stage: Plan, tried: Plan, ceremony: Ceremony, limit: Limit?) -> Scores {
  claim every column in 0..columns {
    result[column] == score(stage, tried, ceremony, limit, column)
  }

  var scored: Scores = [0; columns]
  for column in 0..columns {
    scored[column] = score(stage, tried, ceremony, limit, column)
  }

  scored
}

fn score(stage: Plan, tried: Plan, ceremony: Ceremony, limit: Limit?, column: Int) -> Score {
  require 0 <= column < columns

  if column == from_stage { return card_score * cards_apart_at(stage, tried, ceremony) }
  if column == from_morning {
    most = limit else return 0
    return card_score * cards_apart_at(most.morning, tried, ceremony)
  }

  (judge, rival) = rivalries[column - first_margin]
  Int(honor(tried, judge, judge, ceremony)) - honor(tried, judge, rival, ceremony)
}

// The least that a win within so many cards of the stage scores. To be first alone, each judge has
// to be at least one ahead of each rival.
pub fn goal(cards: Int, limit: Limit?) -> Scores {
  var least: Scores = [1; columns]
  least[from_stage] = card_score * cards
  least[from_morning] = card_score * (limit?.cards else 0)
  least
}

pub spec fn reaches(picked: [Scores; 6], goal: Scores) -> Bool {
  every column in 0..columns {
    picked[0][column]
        + picked[1][column]
        + picked[2][column]
        + picked[3][column]
        + picked[4][column]
        + picked[5][column]
      >= goal[column]
  }
}

spec fn scores_of(stage: Plan, plan: Plan, limit: Limit?) -> [Scores; 6] {
  [
    scores(stage, plan, :gate, limit),
    scores(stage, plan, :bows, limit),
    scores(stage, plan, :fire, limit),
    scores(stage, plan, :gifts, limit),
    scores(stage, plan, :toasts, limit),
    scores(stage, plan, :portrait, limit),
  ]
}

// So a search that misses nothing that reaches the goal misses no win.
pub proof fn a_win_reaches_the_goal(
  stage: Plan,
  plan: Plan,
  demands: [Demand],
  limit: Limit?,
  cards: Int,
) {
  require is_win(plan, demands, limit) and cards_apart(stage, plan) <= cards <= 30
  claim reaches(scores_of(stage, plan, limit), goal(cards, limit))

  prove every column in 0..columns {
    Ceremony.all.sum(ceremony => Int(score(stage, plan, ceremony, limit, column)))
      >= goal(cards, limit)[column]
  } by {
    if column >= first_margin {
      (judge, rival) = rivalries[column - first_margin]
      prove tally(plan, judge, judge) > tally(plan, judge, rival)
    }
  }
}
