// What each stall cooks, in the order of the row.
import ./fire { GrillId }

pub table Dish | title: Str | meaning: Str {
  mishkaki     | "Mishkaki" | "beef skewers"
  mahindi      | "Mahindi"  | "roast corn"
  pweza        | "Pweza"    | "octopus"
  muhogo       | "Muhogo"   | "cassava"
  kamba        | "Kamba"    | "prawns"
  samaki       | "Samaki"   | "kingfish"
}

pub fn dish_at(id: GrillId) -> Dish { Dish.all[id] }
