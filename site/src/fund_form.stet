// The dialog in which an admin names the fund and sets its target.
import editing { Draft }
import ../../src/overview { FundDetails }
import ./layout { Field, FormDialog }

pub view FundDialog(fund: FundDetails, on.close) {
  var draft = Draft.of(fund)

  <FormDialog label="The fund's name and target" on.close={on.close()}>
    <h2>"The fund's name and target"</h2>
    <form
      edits={edit @draft}
      key={1}
      on.submit={
        await Server.overview.set_fund(form)
        on.close()
      }
    >
      <Field label="Name" value={edit @draft.name} required autofocus/>
      <div>
        <Field label="Target (€)" value={edit @draft.target} autocomplete="off"/>
        <small class="hint">
          "The total that you're aiming for, such as 150m. It may be blank."
        </small>
      </div>
      <footer>
        <button type="button" on.click={on.close()}>"Cancel"</button>
        <button class="primary">"Save"</button>
      </footer>
    </form>
  </FormDialog>
}
