// How dates and counts are put into words.
import locale
import time { Date }
import ../../src/slots { Slot }

pub fn weekday(date: Date) -> Text { locale.weekday_name(date.weekday(), short: true) }

pub fn day(date: Date) -> Text { "{weekday(date)}, {locale.date(date, :month_and_day)}" }

pub fn when(slot: Slot) -> Text { "{day(slot.date)} at {locale.time(slot.start)}" }

pub fn places(count: Int) -> Text { count.with_noun("place", "places") }
