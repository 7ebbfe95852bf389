// Which records may count toward the loss at all.
import json { Json }
import sql { Row }
import time { Date, TimeOfDay }
import ./records { Record, When }
import ./shop { Fire, is_in_later_minute }

pub type Status = standing | voided | excluded
pub Status is Row

pub data Filed { id: Int, status: Status, record: Record }

pub type LeftOut = voided | excluded | after_fire | held_elsewhere
pub LeftOut is Json

spec fn is_early(day: Date, time: TimeOfDay?, fire: Fire) -> Bool {
  day < fire.day or (day == fire.day and time is some(clock) and clock < fire.time)
}

spec fn is_by_the_minute(day: Date, time: TimeOfDay?, fire: Fire) -> Bool {
  day < fire.day
    or (day == fire.day
      and time is some(clock)
      and clock.hour * 60 + clock.minute <= fire.time.hour * 60 + fire.time.minute)
}

spec fn was_in_shop(record: Record, fire: Fire) -> Bool {
  match record {
    :count(count) => count.place is :shop and is_early(count.day, count.time, fire)
    :delivery(note) => note.place is :shop and is_early(note.day, note.time, fire)
    :missing_note(note) => is_early(note.day, note.time, fire)
    :removal(removal) => is_early(removal.day, removal.time, fire)
    :item_sales(sales) => is_by_the_minute(sales.day, sales.time, fire)
    :takings(takings) => is_by_the_minute(takings.day, takings.time, fire)
    :takings_total(total) => is_by_the_minute(total.to, total.time, fire)
    :markup(_) | :salvage(_) | :salvage_sale(_) => true
  }
}

// Returns why a record doesn't count, or none if it does. Sales and removals after the fire are
// left out as deliveries are. Those goods are salvage, which would otherwise come off twice.
pub fn Filed.left_out(self, fire: Fire) -> LeftOut? {
  // Nothing else is left out.
  claim (result is none) == (@status is :standing and was_in_shop(@record, fire))

  match @status {
    :voided => return :voided
    :excluded => return :excluded
    :standing => {}
  }

  if is_after_fire(@record, fire) { return :after_fire }
  if is_elsewhere(@record) { return :held_elsewhere }
  none
}

fn is_after_fire(record: Record, fire: Fire) -> Bool {
  when = record.when() else return false
  if when.day != fire.day { return when.day > fire.day }
  time = when.time else return true

  // All that was taken up to the fire is entered with the fire's own time.
  if record is :takings(_) | :takings_total(_) | :item_sales(_) {
    return is_in_later_minute(time, fire.time)
  }

  time >= fire.time
}

fn is_elsewhere(record: Record) -> Bool {
  match record {
    :count(count) => count.place is :elsewhere
    :delivery(note) => note.place is :elsewhere
    :missing_note(_) | :removal(_) | :item_sales(_) | :takings(_) | :takings_total(_) => false
    :markup(_) | :salvage(_) | :salvage_sale(_) => false
  }
}
