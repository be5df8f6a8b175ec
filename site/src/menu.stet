// What each stall cooks, in the order of the row.
import ./fire { GrillId }

pub table Dish | title: Str {
  skewers      | "mishkaki"
  corn         | "corn"
  octopus      | "octopus"
  cassava      | "cassava"
  prawns       | "prawn"
  kingfish     | "kingfish"
}

pub fn dish_at(id: GrillId) -> Dish { Dish.all[id] }
