// A manual's translators, and how far each has got.
import avatar { Avatar }
import calls
import icons { Icon }
import text_search
import extra/data_table
import widgets/combobox
import widgets/dialog
import ../../src/people
import ../../src/progress { Progress }
import ../../src/team { Translator }
import ./delivery { Delivery }
import ./layout { Field, Shell }
import ./manual_header { ManualHeader }
import ./sign_off_panel { SignOffPanel, StatusBadge }

view TeamScreen(manual_id: Text) at "/manuals/{manual_id}/team" in Shell {
  live report = await Server.progress.report(manual_id)
  live manual = @report.manual
  live members = @report.team
  live table = data_table.table(@members, it => it.id, columns(@manual.may_manage), is_paged: false)

  <ManualHeader manual={@manual} section={:team}/>
  <Delivery readiness={@report.readiness}/>
  if @report.mine is some(mine) { <SignOffPanel report={@report} mine={mine}/> }
  <data_table.Table
    table={@table}
    class="team-table"
    label="Translators"
    empty="Nobody is on this team yet."
  >
    view cell(member, field) {
      match field {
        "language" => <strong class="language">{member.language}</strong>
        "name" => <span class="row translator"><Avatar name={member.name}/>{member.name}</span>
        "applied" => <span class="applied-count wraps">"{member.applied} of {member.due}"</span>
        "reopened" => <span class="reopened-count" class.none={member.reopened == 0}>
          "{member.reopened}"
        </span>
        "status" => <StatusBadge member={member}/>
        "actions" => <RemoveButton manual_id={manual_id} member={member}/>
        else => "{@table.cell_text(member, field)}"
      }
    }
  </data_table.Table>
  if @manual.may_manage {
    <AddForm manual_id={manual_id} taken_ids={@members.map(it => it.id)}/>
  }
}

fn columns(may_manage: Bool) -> List<data_table.Column> {
  var shown: List<data_table.Column> = [
    data_table.column("language", "Language"),
    data_table.column("name", "Name"),
    data_table.column("applied", "Applied", width: 120, numeric: true),
    data_table.column("reopened", "Reopened", width: 120, numeric: true),
    data_table.column("status", "Status"),
  ]

  if may_manage { shown.push(data_table.actions_column("Remove")) }
  shown
}

view RemoveButton(manual_id: Text, member: Progress) {
  live decision =
    calls.deciding_on(Translator { id: member.id, name: member.name, language: member.language })

  <button
    class="ghost icon small"
    aria-label="Take {member.name} off the team"
    data-tip="Take off the team"
    on.click={
      is_sure = await dialog.confirm(
        "Take {member.name} off the team?",
        detail: "Their confirmations and any sign-off will be removed. Their questions will stay.",
        accept: "Take off",
        is_destructive: true,
      )
      if is_sure { await Server.team.remove(manual_id, @decision.seen) }
    }
  >
    <Icon name={icons.user_minus}/>
  </button>
}

view AddForm(manual_id: Text, taken_ids: List<Text>) {
  var search = ""
  live everyone = Server.people.list()
  live options = @everyone.map(all => {
    all
      .filter(person => not person.is_disabled and not taken_ids.has(person.id))
      .map(person => combobox.Option { value: person.id, label: "{person.name} ({person.email})" })
      .filter(option => text_search.contains(option.label, @search))
  })

  // allow(unchecked-edit): This only adds someone, and the server refuses if they're on the team.
  <form
    class="card short-form"
    on.submit={
      await Server.team.add(manual_id, form)
      form.reset()
    }
  >
    <h2>"Add a translator"</h2>
    <div>
      <label>
        "Translator"
        <combobox.SearchableSelect
          name="person_id"
          options={@options}
          on.search={@search = value}
          required
        />
      </label>
    </div>
    <Field label="Their language" name="language" required/>
    <small class="muted">
      "Someone with no account can be invited from " <a href="/people">"the list of people"</a> "."
    </small>
    <button class="primary">"Add to the team"</button>
  </form>
}
