// One investor: their terms, what they do for the total, and how things stand with them.
import icons { Icon }
import ../../share/amount { euros }
import ../../src/dossier { Addition }
import ../../src/history
import ./impact { ImpactFigures }
import ./layout { Shell }
import ./relationship { Relationship, StageHeader }
import ./terms_card { TermsCard }
import ./terms_form { EditTermsDialog }
import ./timeline { NoteForm, Timeline }

view InvestorScreen(id: Text) at "/investors/{id}" in Shell {
  live file = await Server.dossier.open(id)
  live happenings = await Server.history.of_investor(id)
  live terms = @file.matter.submission.terms
  var is_editing = false

  <title>{@terms.name}</title>
  <StageHeader
    progress={@file.progress}
    may_change={@file.may_change}
    is_admitted={@file.matter.is_admitted}
  />
  <div class="columns dossier">
    <section class="card stack">
      <h2>"Terms"</h2>
      <TermsCard matter={@file.matter}>
        if @file.may_change {
          <button on.click={@is_editing = true}><Icon name={icons.pencil}/>"Edit terms"</button>
        }
      </TermsCard>
    </section>
    if @file.impact is some(impact) {
      <section class="card stack">
        <ImpactFigures impact={impact} promised={@terms.amount.euros}/>
      </section>
    }
    if @file.matter.is_admitted {
      <Admitted amount={@file.admitted} additions={@file.additions}/>
    }
  </div>
  <div class="columns">
    <section><h2>"Relationship"</h2><Relationship file={@file}/></section>
    <section class="wide">
      <h2>"History"</h2>
      if @file.may_note { <NoteForm investor_id={id}/> }
      <Timeline happenings={@happenings}/>
    </section>
  </div>
  if @is_editing {
    <EditTermsDialog file={@file} on.close={@is_editing = false}/>
  }
}

view Admitted(amount: Int, additions: List<Addition>) {
  <section class="card stack admitted">
    <h2>"Admitted"</h2>
    <dl class="sum">
      for addition in additions {
        <div><dt>"From closing {addition.closing}"</dt><dd>"+ {euros(addition.euros)}"</dd></div>
      }
      <div class="result"><dt>"Admitted in all"</dt><dd>{euros(amount)}</dd></div>
    </dl>
  </section>
}
