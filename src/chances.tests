import test_tabs { css }
import server/scenarios { wait }
import ./fixtures { add_family, add_relative, add_session, add_visit, signed_in }
import ./main { play }

with scenarios

test "a family's chances follow its ticks, and the clock" with test_tabs {
  play(() => {
    admin = signed_in("admin")
    reyes = add_family(admin, "Reyes")
    _ = add_visit(admin, reyes, due: 9)
    for day in [1, 6, 9, 10] { _ = add_session(admin, day) }
    home = add_relative(admin, reyes, "ana").open_tab("/")
    expect home.has_text(css(".advice"), "Tick the sessions")
    home.click("Can travel on Wed, Mar 10 at 2:00 PM")
    expect home.is_visible("Needs a session before the deadline")
    expect home.has_text(css(".advice"), "are after the deadline")

    home.click("Can travel on Tue, Mar 9 at 2:00 PM")
    home.click("Can travel on Mon, Mar 1 at 2:00 PM")
    expect home.is_visible("2 chances before the deadline")
    expect home.is_visible("The liaison will look for a place on Mar 1 or Mar 9.")
    wait(5h + 5m)
    expect home.is_visible("1 chance before the deadline")
  })
}
