import test_tabs { css }
import server/scenarios { wait }
import ./account { signed_in }
import ./fixtures { add_owed, add_session }
import ./main { play }

with scenarios

test "staff start at the queue, which is empty on a new server" with test_tabs {
  play(() => {
    tab = signed_in("admin").open_tab("/")
    expect tab.address() == "/queue" and tab.is_visible("Nobody is waiting for a place.")
    expect tab.texts(css(".stats dd")) == ["0", "0", "0", "0"]
  })
}

test "the queue goes by chances and then by age, and is counted again as days pass" with test_tabs {
  play(() => {
    admin = signed_in("admin")
    (second, sixth, ninth) =
      (add_session(admin, 2), add_session(admin, 6, places: 2), add_session(admin, 9, places: 4))
    _ = add_owed(admin, "Adler", [second, sixth, ninth], canceled: 1)
    _ = add_owed(admin, "Novak", [sixth, ninth], canceled: 20, due: 6)
    _ = add_owed(admin, "Reyes", [second, ninth], canceled: 13, due: 2)
    _ = add_owed(admin, "Silva", [], canceled: 27)

    tab = admin.open_tab("/queue")
    expect tab.texts(css(".who"))
      == ["Silva family", "Reyes family", "Novak family", "Adler family"]
    expect tab.texts(css(".turn")) == ["1", "2", "3", "4"]
    expect tab.texts(css(".chances")) == ["0 chances", "1 chance", "1 chance", "3 chances"]
    expect tab.texts(css(".stats dd")) == ["4", "4", "0", "7"]
    tab.close()

    wait(48h)
    later = admin.open_tab("/queue")
    expect later.texts(css(".who"))
      == ["Reyes family", "Silva family", "Novak family", "Adler family"]
    expect later.texts(css(".prospect")) == [
      "Can only come after the deadline",
      "No upcoming session ticked",
      "Can come on Mar 6",
      "Can come on Mar 6 or Mar 9",
    ]
    expect later.texts(css(".deadline"))[0] == "Due by Mar 2, 2027 · 1 day overdue"
    expect later.texts(css(".stats dd")) == ["4", "4", "1", "6"]
  })
}
