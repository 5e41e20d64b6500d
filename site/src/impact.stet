// What one investor does for the usable total, or would do.
import ../../share/amount { euros }
import ../../src/dossier { Impact }
import ./bars { Bar, Key, Segment }

pub view ImpactFigures(impact: Impact, promised: Int) {
  live preview = impact.preview
  live without = @preview.total - @preview.own - @preview.released

  <h2>
    match impact.needs {
      :nothing => "What they add today"
      :signature => "If they sign"
      :confirmation => "Once counsel confirms these terms"
      :both => "Once counsel confirms, and they sign"
    }
  </h2>
  <Bar class="tall">
    <Segment kind="others" amount={@without} scale={@preview.total}/>
    <Segment kind="usable" amount={@preview.own} scale={@preview.total}/>
    <Segment kind="released" amount={@preview.released} scale={@preview.total}/>
  </Bar>
  <dl class="sum">
    <div><dt><Key kind="others">"Usable without them"</Key></dt><dd>{euros(@without)}</dd></div>
    <div>
      <dt>
        <Key kind="usable">"Their own usable money"</Key>
        if @preview.own < promised {
          <small class="under">"Their limit trims {euros(promised - @preview.own)}"</small>
        }
      </dt>
      <dd>"+ {euros(@preview.own)}"</dd>
    </div>
    <div>
      <dt><Key kind="released">"Released for others"</Key></dt>
      <dd class="success">"+ {euros(@preview.released)}"</dd>
    </div>
    for release in impact.releases key release.id {
      <div class="part"><dt>{release.name}</dt><dd>{euros(release.euros)}</dd></div>
    }
    <div class="result"><dt>"Usable with them"</dt><dd>{euros(@preview.total)}</dd></div>
  </dl>
}
