// How far the fire has come along the row.
import ./fire { Fire, GrillId }

// While it's `passing`, `to` is the first cold grill. `from` is the last burning one before that,
// or failing that, the first one after it. At `last_embers` no grill is burning, but what's in the
// air may still light one. At `all_lit` every grill has caught, and at least one still burns.
pub type Progress =
  | passing(from: GrillId, to: GrillId)
  | last_embers
  | all_lit
  | all_burned_out
  | gone_out

pub fn of(fire: Fire) -> Progress {
  claim (result is :all_lit | :all_burned_out)
    == every grill in fire.grills { grill.state != :cold }
  claim (result == :all_burned_out) == every grill in fire.grills { grill.state == :burned_out }

  // The player is told that it's lost exactly when it's lost for good.
  claim (result == :gone_out)
    == (fire.is_out() and any grill in fire.grills { grill.state == :cold })

  claim if result == :last_embers {
    every grill in fire.grills { grill.state != :burning }
  }

  claim if result is :passing(from, to) {
    fire.grills[from].state == :burning and fire.grills[to].state == :cold
  }

  // No cold grill comes before `to`, and no burning one is a better `from`.
  claim if result is :passing(from, to) {
    every id, grill in fire.grills {
      match grill.state {
        :cold => id >= to
        :burning => if from < to { id <= from or id > to } else { id >= from }
        :burned_out => true
      }
    }
  }

  if fire.grills.all(grill => grill.state == :burned_out) { return :all_burned_out }
  to = fire.grills.find_where(grill => grill.state == :cold) else return :all_lit
  first_burning = fire.grills.find_where(grill => grill.state == :burning) else {
    return if fire.embers.is_empty() { :gone_out } else { :last_embers }
  }

  from = fire.grills[..to].find_last_where(grill => grill.state == :burning) else first_burning
  :passing(from, to)
}
