import test_tabs { css }
import server/scenarios
import ./fixtures { add_booked, add_relative, add_session, cancel_session, session_edit, signed_in }
import ./main { play }

with scenarios

test "a family is shown its own session's day, time and room, wherever that's named"
    with test_tabs {
  play(() => {
    admin = signed_in("admin")
    (_, chapel) = (add_session(admin, 4), add_session(admin, 5, room: "Chapel", hour: 10))
    adams = add_booked(admin, "Adams", chapel)
    (ann, when) = (add_relative(admin, adams.family, "ann"), "Fri, Mar 5 at 10:00 AM")
    home = ann.open_tab("/")
    expect home.texts(css(".headline")) == ["{when}, Chapel"]
    expect home.texts(css(".ticks strong")) == ["Thu, Mar 4 at 2:00 PM", when]
    expect home.texts(css(".ticks small")) == ["Hall", "Chapel"]
    expect home.texts(css(".ticks .leaf b")) == ["4", "5"]

    _ = admin.send(session_edit(admin, chapel, room: "Library"))
    expect ann.open_tab("/visits/{adams.visit}").texts(css(".headline")) == ["{when}, Library"]

    cancel_session(admin, chapel)
    expect ann.open_tab("/").texts(css(".visit .alert"))
      == ["The replacement on {when} is off: Flood"]
    expect ann.open_tab("/visits/{adams.visit}").texts(css(".timeline strong"))[1..]
      == ["Given a place on {when}", "The prison canceled the replacement on {when}"]
  })
}
