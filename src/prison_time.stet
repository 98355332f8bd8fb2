// Deadlines go by the prison's calendar, whose zone is the setting TZ.
import time { Date }
import zone { Zone }

pub data PrisonTime { now: Moment, today: Date }

pub fn PrisonTime.new(now: Moment, here: Zone) -> PrisonTime {
  PrisonTime { now, today: here.to_local(now).date }
}
