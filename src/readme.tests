// Takes the steps of the example in README.md, and expects what that says they'll see.
import test_tabs { css, open_tab }
import server/scenarios
import ./fixtures { sign_in_by_form }
import ./main { play }

test "the README's example runs as it's shown" with scenarios, test_tabs {
  set_time_limit(2m)
  play(() => {
    tab = open_tab("/")
    sign_in_by_form(tab, "admin", "a-password")
    expect tab.is_visible("Nobody is waiting for a place.")

    for (name, prisoner, number) in [("Adams", "Sam Adams", "A1"), ("Baker", "Joe Baker", "B2")] {
      tab.click("Families")
      tab.click("Add a family")
      tab.type("Family name", name)
      tab.type("Person they visit", prisoner)
      tab.type("Prison number", number)
      tab.click("Add family")
      expect tab.texts(css("h1")) == ["{name} family"]
    }

    tab.click("Sessions")
    tab.click("List a session")
    tab.type("Day", "2027-03-02")
    tab.type("Places", "1")
    tab.click("List it")
    expect tab.is_visible("Visits hall · 1 of 1 place free")

    tab.click("Queue")
    tab.click("Record canceled visits")
    for name in ["Adams", "Baker"] {
      tab.type("Whose visits were canceled?", name)
      tab.press("enter")
    }

    tab.click("2 weeks")
    tab.type("Reason", "Lockdown")
    tab.click("Record as owed")
    expect tab.is_visible("Recorded 2 visits as owed.")
    expect tab.texts(css(".chances")) == ["0 chances", "0 chances"]

    for name in ["Adams", "Baker"] {
      tab.click("Families")
      tab.click(name)
      tab.click("Can travel on Tue, Mar 2 at 2:00 PM")
    }

    tab.click("Queue")
    expect tab.texts(css(".queue .who")) == ["Adams family", "Baker family"]
    expect tab.texts(css(".chances")) == ["1 chance", "1 chance"]

    tab.click("Give Adams a place")
    expect tab.texts(css(".offers .caution")) == ["Takes the last chance from Baker"]
    tab.click("Give this place")
    expect tab.texts(css(".booked .who, .to-phone a")) == ["Adams family", "Adams family"]
    expect tab.texts(css(".queue .who, .chances, .prospect"))
      == ["0 chances", "Baker family", "No room at the sessions they ticked"]
  })
}
