// The shifts that the player can choose from, and the cars that each one brings.
import random
import ./cut { Weight }
import ./layout { Track }
import ./yard { Headway, Waybill, Yard }

pub table Shift | title: Str | cars_per_train: Size | headway: Headway {
  day           | "Day"      | 3                    | 140
  evening       | "Evening"  | 5                    | 120
  night         | "Night"    | 6                    | 100
}

pub fn Shift.car_count(self) -> Size { @cars_per_train * Track.all.size }

// The same seed gives the same cars in the same order.
pub fn Shift.deal(self, seed: u64) -> Yard {
  var rng = random.new(seed), waybills = List<Waybill>()
  for train in Track.all {
    for _ in 0..@cars_per_train {
      waybills.push(Waybill { train, weight: Weight.all[rng.below(Weight.all.size)] })
    }
  }

  rng.shuffle(edit waybills)
  Yard.new(waybills, @headway)
}
