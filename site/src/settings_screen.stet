// Where a manager renames a manual or changes its limit.
import editing { Draft }
import widgets/toasts
import ../../src/manuals
import ./layout { Field, Shell }
import ./manual_header { ManualHeader }
import ./manuals_screen { LimitHint }

view SettingsScreen(manual_id: Text) at "/manuals/{manual_id}/settings" in Shell {
  live manual = await Server.manuals.overview(manual_id)
  var draft = Draft.of(@manual.settings)

  <ManualHeader manual={@manual} section={:settings}/>
  <form
    class="card short-form"
    edits={edit @draft}
    key={manual_id}
    on.submit={
      await Server.manuals.configure(manual_id, form)
      toasts.show("The settings are saved.", kind: :success)
    }
  >
    <Field label="Title" value={edit @draft.title} required/>
    <Field label="Words that may differ" inputmode="numeric" value={edit @draft.limit} required/>
    <LimitHint/>
    <button class="primary">"Save"</button>
  </form>
}
