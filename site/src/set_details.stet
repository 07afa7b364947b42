// One set, plank by plank.
import ../../share/lumber { Top }
import ../../share/matching
import ../../share/tally
import ../../src/sets { PlankSet }
import ./drawings { SetDrawing }
import ./sawyer_email { SawyerEmail }
import ./wording { board_feet, dollars, in_inches }

// The children are buttons that act on the set.
pub view SetDetails(
  top: Top,
  set: PlankSet,
  is_buyer: Bool,
  caption: Text? = none,
  children: view(),
) {
  <article class="card stack set-details">
    <div class="row">
      <h3><a href="/logs/{set.log_id}">"Log {set.log.mark}"</a> " from {set.sawyer}"</h3>
      if is_buyer { <SawyerEmail log_id={set.log_id}/> }
      <span class="badge" class.warning={set.log.drying is :green}>{set.log.drying.label}</span>
      <div class="row end">children()</div>
    </div>
    if caption is some(text) { <p class="caption">{text}</p> }
    if not set.log.note.is_blank() { <p class="note">{set.log.note}</p> }
    <div class="set-planks">
      <SetDrawing top={top} set={set.planks}/>
      <ul class="list">
        for plank in set.planks {
          <li>
            <div>
              "No. {plank.number}: {plank.size.label()}"
              <small>
                "{in_inches(matching.trimmed_width(top, plank.size))} wide once trimmed"
              </small>
            </div>
            <span class="number">{dollars(plank.price)}</span>
          </li>
        }
      </ul>
    </div>
    <SetTotals top={top} set={set}/>
  </article>
}

view SetTotals(top: Top, set: PlankSet) {
  live width = tally.trimmed_width(top, set.planks)

  <dl class="stats">
    <div>
      <dt>"Width once trimmed"</dt>
      <dd>{in_inches(@width)}</dd>
      <dd>"{in_inches(@width - top.size.width.sixteenths)} to spare"</dd>
    </div>
    <div>
      <dt>"Waste"</dt>
      <dd>"{tally.waste_percent(top, set.planks)}%"</dd>
      <dd>
        "{board_feet(tally.waste(top, set.planks))} of {board_feet(tally.volume(set.planks))} board feet"
      </dd>
    </div>
    <div>
      <dt>"Price"</dt>
      <dd>{dollars(tally.price(set.planks))}</dd>
      <dd>"for {set.planks.size.with_noun("plank", "planks")}"</dd>
    </div>
  </dl>
}
