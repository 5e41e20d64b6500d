// The dialogs that record a promise and edit one.
import editing { Draft }
import router
import ../../share/amount { euros }
import ../../share/terms { Terms }
import ../../src/dossier { Dossier }
import ../../src/pipeline
import ./layout { Field, FormDialog }

pub view NewInvestorDialog(on.close) {
  var draft = Draft<Terms>.blank()

  <FormDialog label="Record a promise" on.close={on.close()}>
    <h2>"Record a promise"</h2>
    <form
      edits={edit @draft}
      key={1}
      on.submit={
        id = await Server.pipeline.add(form)
        router.push("/investors/{id}")
      }
    >
      <TermsFields terms={edit @draft}/>
      <footer>
        <button type="button" on.click={on.close()}>"Cancel"</button>
        <button class="primary">"Save for counsel"</button>
      </footer>
    </form>
  </FormDialog>
}

pub view EditTermsDialog(file: Dossier, on.close) {
  live submission = file.matter.submission
  var draft = Draft.of(@submission.terms)

  <FormDialog label="Edit terms" on.close={on.close()}>
    <h2>"Edit terms"</h2>
    <form
      edits={edit @draft}
      key={@submission.id}
      on.submit={
        await Server.pipeline.edit_terms(@submission.id, form)
        on.close()
      }
    >
      if file.progress.stage is :signed {
        <p class="alert warning">
          "Changing the name, amount or limit takes back their signature, "
          "and moves them to Documents out."
        </p>
      }
      if @submission.verdict is :confirmed(_) { <p class="alert warning">{edit_warning(file)}</p> }
      if file.matter.is_admitted {
        <p class="alert warning">
          "They stay admitted for {euros(file.admitted)}, "
          "and any change holds up the next closing until they count again."
        </p>
      }
      <TermsFields terms={edit @draft}/>
      <footer>
        <button type="button" on.click={on.close()}>"Cancel"</button>
        <button class="primary">"Save for counsel"</button>
      </footer>
    </form>
  </FormDialog>
}

fn edit_warning(file: Dossier) -> Text {
  warning: Text = "Any change removes counsel's confirmation."
  impact = file.impact else return warning
  loss = impact.preview.own + impact.preview.released
  if impact.needs is not :nothing or loss == 0 { return warning }
  "{warning} The usable total will be {euros(loss)} lower until counsel confirms the new terms"
    + " and, if the signature is taken back, a new one is recorded."
}

view TermsFields(edit terms: Draft<Terms>) {
  <Field
    label="Investor's legal name"
    value={edit @terms.name}
    required
    autofocus
    autocomplete="off"
  />
  <div class="pair">
    <div>
      <Field label="Amount promised (€)" value={edit @terms.amount} required autocomplete="off"/>

      // Reading the amount back catches a zero too many.
      <small class="hint">
        if @terms.amount.value() is some(typed) {
          "That's {euros(typed.euros)}."
        } else {
          "Such as 25,000,000 or 25m."
        }
      </small>
    </div>
    <div>
      <Field
        label="Limit (% of the fund)"
        value={edit @terms.limit}
        inputmode="decimal"
        autocomplete="off"
      />
      <small class="hint">"Leave it blank if there's none."</small>
    </div>
  </div>
  <div>
    <label>
      "Wording, for counsel"
      <textarea
        rows="3"
        value={edit @terms.wording}
        placeholder="The condition as they put it, and where it's written"
      ></textarea>
    </label>
  </div>
}
