// The spare sessions on the day of a closure. Recording one cancels none of them, since it may
// affect just one wing.
import locale
import time { Date }
import ../../src/sessions { Listing }
import ./words

// For the form, so it has no links to lead away from that.
pub view SessionsThatDay(day: Date) {
  live loaded = Server.sessions.upcoming_on(day)

  if @loaded is some(listings) and not listings.is_empty() {
    <div class="notice closure" role="status">
      <p>"That day has spare sessions. Recording this won't cancel them."</p>
      <ul>
        for listing in listings key listing.slot.id {
          <li>"{words.when_and_where(listing.slot)} · {booked(listing)}"</li>
        }
      </ul>
    </div>
  }
}

// For once it's saved. Each session leaves the list when it's canceled.
pub view SessionsToCancel(day: Date) {
  live loaded = Server.sessions.upcoming_on(day)

  if @loaded is some(listings) and not listings.is_empty() {
    <div class="notice closure" role="status">
      <p>"These sessions on {locale.date(day)} are still listed. Cancel any that won't run."</p>
      <ul>
        for listing in listings key listing.slot.id {
          <li>
            <a href="/sessions/{listing.slot.id}">{words.when_and_where(listing.slot)}</a>
            " · {booked(listing)}"
          </li>
        }
      </ul>
    </div>
  }
}

fn booked(listing: Listing) -> Text { "{listing.taken.with_noun("family", "families")} booked" }
