// Which records may count toward the loss at all.
import json { Json }
import sql { Row }
import ./records { Record, When }
import ./shop { Fire }

pub type Status = standing | voided | excluded
pub Status is Row

pub data Filed { id: Int, status: Status, record: Record }

pub type LeftOut = voided | excluded | after_fire | held_elsewhere
pub LeftOut is Json

// Returns why a record doesn't count, or none if it does. Sales and removals after the fire are
// left out as deliveries are. Those goods are salvage, which would otherwise come off twice.
pub fn Filed.left_out(self, fire: Fire) -> LeftOut? {
  match @status {
    :voided => return :voided
    :excluded => return :excluded
    :standing => {}
  }

  if @record.when() is some(when) and not is_before_fire(when, fire) { return :after_fire }
  if is_elsewhere(@record) { return :held_elsewhere }
  none
}

fn is_before_fire(when: When, fire: Fire) -> Bool {
  if when.day != fire.day { return when.day < fire.day }
  when.time is some(time) and time < fire.time
}

fn is_elsewhere(record: Record) -> Bool {
  match record {
    :count(count) => count.place is :elsewhere
    :delivery(note) => note.place is :elsewhere
    :missing_note(_) | :removal(_) | :item_sales(_) | :takings(_) | :markup(_) | :salvage(_) =>
      false
  }
}
