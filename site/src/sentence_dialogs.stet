// The dialogs in which a manager enters sentences.
import editing { Draft }
import icons { Icon }
import uploads
import widgets/toasts
import ../../src/sentences
import ./layout { FormDialog }

pub view AddSentencesDialog(manual_id: Text, after_id: Text? = none, on.close) {
  var text = ""

  action read_file(file: File) {
    queue if running

    if await Files.read_text(file) is some(contents) {
      @text = if @text.is_blank() { contents } else { "{@text}\n{contents}" }
    } else {
      toasts.show("That file isn't plain text in UTF-8.", kind: :error)
    }
  }

  <FormDialog class="roomy" aria-label="New sentences" on.close={on.close()}>
    <form
      on.submit={
        count = await Server.sentences.add(manual_id, after_id, @text)
        toasts.show("Added {count.with_noun("sentence", "sentences")}.", kind: :success)
        @text = ""
        on.close()
      }
    >
      <h2>"New sentences"</h2>
      <p class="muted">
        "Put each sentence on its own line, and begin a heading with # and a space."
      </p>
      <div>
        <textarea
          class="paste"
          name="text"
          aria-label="Sentences"
          placeholder="# Cleaning\nUnplug the machine.\nLet it cool for 20 minutes."
          value={edit @text}
          required
          autofocus
        ></textarea>
      </div>
      <footer>
        <uploads.FileButton
          class="ghost first"
          accept=".txt,.md,text/plain"
          on.files={for file in value { read_file(file) }}
        >
          <Icon name={icons.file_text}/>"Read a text file"
        </uploads.FileButton>
        <button type="button" on.click={on.close()}>"Cancel"</button>
        <button class="primary">"Add to the manual"</button>
      </footer>
    </form>
  </FormDialog>
}

pub view RewordDialog(manual_id: Text, line: sentences.Line, on.close) {
  var draft = Draft.of(line.text)

  <FormDialog class="roomy" aria-label="Reword a sentence" on.close={on.close()}>
    <form
      edits={edit @draft}
      key={line.id}
      on.submit={
        await Server.sentences.reword(manual_id, line.id, form)
        on.close()
      }
    >
      <h2>"Reword sentence {line.number}"</h2>
      <div><textarea aria-label="Wording" value={edit @draft} required autofocus></textarea></div>
      <p class="muted">
        "The answers on it will reopen. A thread comes off it if it loses the phrase or goes past the limit."
      </p>
      <footer>
        <button type="button" on.click={on.close()}>"Cancel"</button>
        <button class="primary">"Save"</button>
      </footer>
    </form>
  </FormDialog>
}
