// Following an investor to signature: their stage, the next step, and who looks after them.
import calls
import editing { Draft }
import icons { Icon }
import widgets/dialog
import ../../share/stage { Stage }
import ../../share/terms { summary }
import ../../src/dossier { Dossier }
import ../../src/pipeline { Progress }
import ./badges { DueDate }
import ./layout { Field, FormDialog }

// The investor's name, and a button for each stage.
pub view StageHeader(progress: Progress, may_change: Bool, is_admitted: Bool) {
  live decision = calls.deciding_on(progress)

  action move(stage: Stage) {
    skip if running

    if await is_sure(progress, stage) { await Server.pipeline.move(@decision.seen, stage) }
  }

  <header>
    <hgroup>
      <h1>{progress.terms.name}</h1>
      if may_change and is_admitted {
        <p>
          "They've been admitted, so they can't be withdrawn, or moved to any stage but Signed."
        </p>
      } else if may_change {
        <p>"Choose a stage to move them there."</p>
      }
    </hgroup>
    if may_change and progress.stage.is_open() {
      <button class="primary" on.click={move(:signed)}>
        <Icon name={icons.signature}/>"They've signed"
      </button>
    }
  </header>
  <div class="steps" role="group" aria-label="Stage">
    for stage in Stage.all {
      <button
        class="plain"
        class.passed={progress.stage is not :withdrawn and Int(stage) < Int(progress.stage)}
        class.exit={stage is :withdrawn}
        aria-current={if stage == progress.stage { "step" }}
        disabled={
          not may_change or stage == progress.stage or (is_admitted and stage is not :signed)
        }
        on.click={move(stage)}
      >
        {stage.label}
      </button>
    }
  </div>
}

// A move that can change the usable total is asked about first.
fn is_sure(progress: Progress, stage: Stage) -> Bool {
  signed = progress.terms
  if stage is :signed {
    detail = "They promise {summary(signed)}."
    await dialog.confirm(
      "Has {signed.name} signed?",
      detail: detail,
      accept: "Record the signature",
    )
  } else if progress.stage is :signed {
    await dialog.confirm(
      "Take back the signature of {signed.name}?",
      detail: "Their money won't count, and others may be trimmed further.",
      accept: "Take it back",
      is_destructive: true,
    )
  } else {
    true
  }
}

pub view Relationship(file: Dossier) {
  live plan = file.follow_up
  var is_planning = false
  var is_handing_over = false

  <dl class="facts">
    <div>
      <dt>"Next step"</dt>
      <dd>
        if @plan.next_step.is_blank() { "None planned" } else { "{@plan.next_step}" }
        <DueDate follow_up={@plan} is_overdue={file.is_overdue}/>
      </dd>
    </div>
    <div>
      <dt>"Contact"</dt>
      <dd>
        if @plan.contact.is_blank() { "None recorded" } else { "{@plan.contact}" }
      </dd>
    </div>
    <div><dt>"Manager"</dt><dd>{file.manager}</dd></div>
  </dl>
  if file.may_change {
    <div class="row">
      <button on.click={@is_planning = true}>
        <Icon name={icons.calendar_clock}/>"Plan follow-up"
      </button>
      <button class="ghost" on.click={@is_handing_over = true}>"Hand over"</button>
    </div>
  }
  if @is_planning {
    <PlanDialog file={file} on.close={@is_planning = false}/>
  }
  if @is_handing_over {
    <HandOverDialog file={file} on.close={@is_handing_over = false}/>
  }
}

view PlanDialog(file: Dossier, on.close) {
  var draft = Draft.of(file.follow_up)

  <FormDialog label="Plan follow-up" on.close={on.close()}>
    <h2>"Plan follow-up"</h2>
    <form
      edits={edit @draft}
      key={file.progress.id}
      on.submit={
        await Server.pipeline.plan(file.progress.id, form)
        on.close()
      }
    >
      <Field label="Next step" value={edit @draft.next_step} autofocus/>
      <Field label="Due" type="date" value={edit @draft.due}/>
      <Field label="Contact" value={edit @draft.contact}/>
      <footer>
        <button type="button" on.click={on.close()}>"Cancel"</button>
        <button class="primary">"Save"</button>
      </footer>
    </form>
  </FormDialog>
}

view HandOverDialog(file: Dossier, on.close) {
  live colleagues = Server.pipeline.managers()
  live decision = calls.deciding_on(file.assignment)

  <FormDialog label="Hand over to a colleague" on.close={on.close()}>
    <h2>"Hand over to a colleague"</h2>
    <form
      on.submit={
        await Server.pipeline.hand_over(@decision.seen, form)
        on.close()
      }
    >
      <div>
        <label>
          "New manager"
          <select name="manager_id" required>
            <option value="">"Choose…"</option>
            for colleague in @colleagues else [] if colleague.id != file.assignment.manager_id {
              <option value={colleague.id}>{colleague.name}</option>
            }
          </select>
        </label>
        <small class="hint">"After this, only they or an admin can change this investor."</small>
      </div>
      <footer>
        <button type="button" on.click={on.close()}>"Cancel"</button>
        <button class="primary">"Hand them over"</button>
      </footer>
    </form>
  </FormDialog>
}
