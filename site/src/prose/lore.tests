import ../rules/plan { Plan }
import ../rules/ranking { honor }
import ./names { place_name }
import ./reader { places_meant }

test "what a court is said to prize is what it counts highest" {
  plan = Plan.draft(:thursday)
  for court in Court.all {
    for ceremony in Ceremony.all {
      custom = custom_of(court, ceremony) else continue
      best = Court.all.map(guest => honor(plan, court, guest, ceremony)).max()
      winners = Court.all.filter(guest => honor(plan, court, guest, ceremony) == best)
      labels =
        winners.map(guest => place_name(ceremony, plan.lineup(ceremony).place_kept_for(guest)))
      expect labels.sorted() == places_meant(prize(ceremony, custom.taste))
    }
  }
}
