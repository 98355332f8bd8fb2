// How dates and counts are put into words.
import locale
import time { Date }
import ../../src/sessions { Listing }
import ../../src/slots { Slot }
import ../../src/summaries { Summary }

pub fn weekday(date: Date) -> Text { locale.weekday_name(date.weekday(), short: true) }

pub fn day(date: Date) -> Text { "{weekday(date)}, {locale.date(date, :month_and_day)}" }

// Names each day once, however many sessions it has.
pub fn any_of(dates: [Date]) -> Text {
  locale.list(Set.of(dates).map(date => locale.date(date, :month_and_day)), :disjunction)
}

pub fn when(slot: Slot) -> Text { "{day(slot.date)} at {locale.time(slot.start)}" }
pub fn when_and_where(slot: Slot) -> Text { "{when(slot)}, {slot.room}" }

pub fn chances(count: Int) -> Text { count.with_noun("chance", "chances") }
pub fn days(count: Int) -> Text { count.with_noun("day", "days") }
pub fn places(count: Int) -> Text { count.with_noun("place", "places") }
pub fn visits(count: Int) -> Text { count.with_noun("visit", "visits") }

pub fn time_left(visit: Summary) -> Text {
  span = days(visit.days_left.abs())
  if visit.days_left < 0 {
    "{span} overdue"
  } else if visit.days_left == 0 {
    "Due today"
  } else {
    "{span} left"
  }
}

pub fn some_of(names: [Text]) -> Text {
  if names.size <= 3 {
    locale.list(names)
  } else {
    "{names[..2].join(", ")}, and {names.size - 2} others"
  }
}

// Old sessions stay on the record, so they need their year.
pub fn occupancy(listing: Listing) -> Text {
  match listing.slot.phase {
    :upcoming => "{listing.places - listing.taken} of {places(listing.places)} free"
    :started => "{listing.taken} of {places(listing.places)} filled · {listing.slot.date.year}"
    :canceled => "Canceled · {listing.slot.date.year}"
  }
}
