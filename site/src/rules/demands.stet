// What a court can insist on. A demand is a condition for signing, and changes nobody's count.
import json { Json }
import ./customs { custom_of, full_marks }
import ./plan { Plan }
import ./protocol { Ceremony, Court }
import ./ranking { honor }

pub type Wish = attend | best_place | outdo(Court) | beside(Court) | banish(Court)
Wish is Json

pub data Demand { court: Court, ceremony: Ceremony, wish: Wish }
Demand is Json

// A court only takes its own ambassador's word for it, so he has to be there to see it met.
pub fn Demand.is_met(self, plan: Plan) -> Bool {
  claim if result { plan.attends(@ceremony, @court) }

  place = plan.place_of(@ceremony, @court) else return false
  match @wish {
    :attend => true
    :best_place =>
      custom_of(@court, @ceremony) is some(custom) and custom.marks(place) == full_marks
    :outdo(rival) => plan.attends(@ceremony, rival)
      and honor(plan, @court, @court, @ceremony) > honor(plan, @court, rival, @ceremony)
    :beside(rival) => plan.place_of(@ceremony, rival) is some(other) and (other - place).abs() == 1
    :banish(rival) => not plan.attends(@ceremony, rival)
  }
}
