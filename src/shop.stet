// The shop and its fire. Every date and time is by the shop's own clock.
import json { Json }
import sql { Row }
import time { Date, TimeOfDay }
import ./text_fields { Name }

pub type Day = Date where 1900 <= it.year <= 9999, "must be in the years 1900 to 9999"

pub type Weekday = monday | tuesday | wednesday | thursday | friday | saturday | sunday
pub Weekday is Json
pub Weekday is Row

pub data Fire { day: Day, time: TimeOfDay }
pub Fire is Json

pub Fire is Row {
  day as "fire_day"
  time as "fire_time"
}

pub data Shop { name: Name, fire: Fire, closed_on: Set<Weekday> = Set(), departments: List<Name> }
pub Shop is Json { name as "shop" }
pub Shop is Row { name as "shop" }

// A sale shows that the shop opened, whichever day of the week it was.
pub fn Shop.was_closed(self, day: Date, has_sales: Bool) -> Bool {
  not has_sales and @closed_on.has(Weekday.all[day.weekday() - 1])
}

// The times of a till's papers are compared without their seconds.
pub fn is_in_later_minute(time: TimeOfDay, other: TimeOfDay) -> Bool {
  (time.hour, time.minute) > (other.hour, other.minute)
}
