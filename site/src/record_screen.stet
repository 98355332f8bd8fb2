// The form that records a closure, for all the families whose visits it canceled.
import locale
import router
import text_search
import time { Date }
import widgets/combobox { MultiSelect, Option }
import widgets/toasts
import ../../src/families { ListedFamily }
import ../../src/visits
import ./closure_sessions { SessionsThatDay }
import ./family_forms { NewFamilyDialog }
import ./layout { Shell }
import ./parts { Field, FormButtons }
import ./words

fn option(listed: ListedFamily) -> Option {
  family = listed.family
  Option { value: listed.id, label: "{family.name} ({family.prisoner}, {family.prison_number})" }
}

view RecordScreen(family: Text? = none) at "/record" in Shell {
  live listed = await Server.families.list()
  live options = @listed.map(option).sorted_by(it => it.label)
  var chosen: List<Text> = if family is some(id) { [id] } else { [] }
  var original_date: Date? = locale.local_date(Clock.now())
  var is_adding_family = false

  <title>"Record canceled visits"</title>
  <hgroup>
    <h1>"Record canceled visits"</h1>
    <p>"Each family will be owed one visit. The two dates can't be changed afterward."</p>
  </hgroup>
  <form
    class="card short-form"
    on.submit={
      day = @original_date else return

      // allow(unchecked-edit): This only adds visits, and its date starts as today's.
      ids = await Server.visits.record(@chosen, form)
      toasts.show("Recorded {words.visits(ids.size)} as owed.", kind: :success)
      router.push("/queue?closure={day}")
    }
  >
    <div>
      <FamilyPicker options={@options} chosen={edit @chosen}/>
      <button type="button" class="link hint" on.click={@is_adding_family = true}>
        "Add a family that isn't listed"
      </button>
    </div>
    <DateFields original_date={edit @original_date}/>
    if @original_date is some(day) { <SessionsThatDay day={day}/> }
    <Field label="Reason" hint="The families will read this." name="reason" required/>
    <FormButtons accept="Record as owed" on.close={router.return_to("/queue")}/>
  </form>
  if @is_adding_family {
    <NewFamilyDialog
      on.add={
        @chosen.push(value)
        @is_adding_family = false
      }
      on.close={@is_adding_family = false}
    />
  }
}

view FamilyPicker(options: List<Option>, edit chosen: List<Text>) {
  var search = ""
  live matches = options.filter(it => text_search.contains(it.label, @search))

  // Emptying the box would offer everyone, and Enter would then pick whoever is first. So the list
  // waits for a click or an arrow.
  var is_emptied = false

  <label for="whose">"Whose visits were canceled?"</label>
  <div on.pointerdown={@is_emptied = false}>
    <MultiSelect
      id="whose"
      placeholder="Name or prison number"
      chosen={@chosen.filter_map(
        id => options.first_where(it => it.value == id).map(it => copy it)
      )}
      options={if @is_emptied { [] } else { @matches }}
      no_options=""
      on.search={
        @search = value
        @is_emptied = value.is_blank()
      }
      on.change={@chosen = value.map(it => it.value)}
      on.keydown={match event.key {
        // An Enter that picks nobody would otherwise send the form, even with Shift held.
        "Enter" => event.prevent_default()
        "ArrowDown" | "ArrowUp" => @is_emptied = false
        else => {}
      }}
    />
  </div>
  <p class="caution hint" role="status">
    if not @search.is_blank() and @matches.all(it => @chosen.has(it.value)) {
      if @matches.is_empty() {
        "No family matches “{@search}”."
      } else {
        "No other family matches."
      }
    }
  </p>
}

view DateFields(edit original_date: Date?) {
  var deadline: Date? = none

  <div class="pair">
    <Field
      label="Day of the canceled visits"
      name="original_date"
      type="date"
      value={edit @original_date}
      required
    />
    <div>
      <Field label="Make them up by" name="deadline" type="date" value={edit @deadline} required/>
      <div class="row presets">
        for weeks in [2, 4, 8] {
          <button
            type="button"
            class="link"
            on.click={@deadline = @original_date?.plus_days(7 * weeks)}
          >
            "{weeks} weeks"
          </button>
        }
      </div>
    </div>
  </div>
}
