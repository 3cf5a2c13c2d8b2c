// The beekeeper's notebook: the state of the pattern, and where all the food has gone.
import ../report { Ledger, Report }
import ../rings { Ring, ring_count }

pub view Notebook(notes: Report) {
  <h2>"Day {notes.day}" <small>{score(notes)}</small></h2>
  <p class="remark">{notes.advice()}</p>
  <Profile profile={notes.profile}/>
  <ul class="counts" aria-label="Cells">
    <li class="young"><b>{notes.counts.young.with_commas()}</b>" young"</li>
    <li class="pollen"><b>{notes.counts.pollen.with_commas()}</b>" pollen"</li>
    <li class="honey"><b>{notes.counts.honey.with_commas()}</b>" honey"</li>
  </ul>
  <ul class="plants" aria-label="Plants">
    <li class="honey">{notes.nectar_plants.with_noun("nectar plant")}</li>
    <li class="pollen">{notes.pollen_plants.with_noun("pollen plant")}</li>
  </ul>
  <ul class="in-bloom" aria-label="Plants in bloom">
    <li class="honey">"{notes.nectar_in_bloom} in bloom"</li>
    <li class="pollen">"{notes.pollen_in_bloom} in bloom"</li>
  </ul>
  <dl class="honey-notes">
    <dt>"Honey in the comb"</dt><dd>{notes.jars_in_comb.with_noun("jar")}</dd>
    if notes.last_full_day is some(flow) {
      <dt>"Honey gathered, last full day"</dt><dd>{flow.gathered.with_commas()}</dd>
      <dt>"Honey eaten, last full day"</dt><dd>{flow.eaten.with_commas()}</dd>
    }
  </dl>
  <Accounts ledger={notes.ledger}/>
}

fn score(notes: Report) -> Text {
  if notes.percent_sorted is some(percent) { return "{percent}% sorted" }
  names = notes.missing_rings.map(kind => kind.name).join(", ")
  if notes.missing_rings.size == 1 { "Missing ring: {names}" } else { "Missing rings: {names}" }
}

view Profile(profile: [Ring]) {
  <figure>
    <svg
      viewBox="0 0 {ring_count} 1"
      preserveAspectRatio="none"
      role="img"
      aria-label="What the cells hold, from the middle of the nursery outward"
    >
      for x, ring in profile key x {
        <rect class="young" x={x} y={1.0 - ring.young} width="0.8" height={ring.young}/>
        <rect
          class="pollen"
          x={x}
          y={1.0 - ring.young - ring.pollen}
          width="0.8"
          height={ring.pollen}
        />
        <rect
          class="honey"
          x={x}
          y={1.0 - ring.young - ring.pollen - ring.honey}
          width="0.8"
          height={ring.honey}
        />
      }
    </svg>
    <figcaption><span>"middle"</span><span>"edge"</span></figcaption>
  </figure>
}

view Accounts(ledger: Ledger) {
  <dl class="ledger">
    <dt>"Food stored in the comb"</dt><dd>{ledger.in_comb.with_commas()}</dd>
    <dt>"+ stored in jars"</dt><dd>{ledger.in_jars.with_commas()}</dd>
    <dt>"+ carried"</dt><dd>{ledger.carried.with_commas()}</dd>
    <dt>"+ eaten"</dt><dd>{ledger.eaten.with_commas()}</dd>
    <dt>"= brought in"</dt><dd>{ledger.brought_in.with_commas()}</dd>
  </dl>
}
