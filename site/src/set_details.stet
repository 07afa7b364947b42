// One set, plank by plank.
import ../../share/lumber { PlankSet, Top }
import ../../share/matching
import ../../share/tally
import ./drawings { SetDrawing }
import ./sawyer_email { SawyerEmail }
import ./wording { board_feet, dollars, in_inches }

// The children are buttons that act on the set.
pub view SetDetails(
  top: Top,
  set: PlankSet,
  is_buyer: Bool,
  caption: Text? = none,
  children: view(),
) {
  <article class="card stack set-details">
    <div class="row">
      <h3><a href="/logs/{set.log_id}">"Log {set.log.mark}"</a> " from {set.sawyer}"</h3>
      if is_buyer { <SawyerEmail log_id={set.log_id}/> }
      <span class="badge" class.warning={set.log.drying is :green}>{set.log.drying.label}</span>
      <div class="row end">children()</div>
    </div>
    if caption is some(text) { <p class="caption">{text}</p> }
    if not set.log.note.is_blank() { <p class="note">{set.log.note}</p> }
    <div class="set-planks">
      if not set.planks.is_empty() { <SetDrawing top={top} set={set.planks}/> }
      <ul class="list">
        for plank in set.planks {
          <li>
            <div>
              "No. {plank.number}: {plank.size.label()}"
              <small>
                "{in_inches(matching.trimmed_width(top, plank.size))} wide once trimmed"
              </small>
            </div>
            <span class="number">{dollars(plank.price)}</span>
          </li>
        }
      </ul>
    </div>
    <SetTotals top={top} set={set}/>
  </article>
}

// A choice that's being made by hand may fall short, and its waste then means nothing.
view SetTotals(top: Top, set: PlankSet) {
  live width = tally.trimmed_width(top, set.planks)
  live to_spare = @width - top.size.width.sixteenths

  <dl class="stats">
    <div>
      <dt>"Width once trimmed"</dt>
      <dd>{in_inches(@width)}</dd>
      if @to_spare < 0 {
        <dd class="danger">"{in_inches(-@to_spare)} short"</dd>
      } else {
        <dd>"{in_inches(@to_spare)} to spare"</dd>
      }
    </div>
    <div>
      <dt>"Waste"</dt>
      if @to_spare < 0 {
        <dd>"–"</dd>
      } else {
        <dd>"{tally.waste_percent(top, set.planks)}%"</dd>
        <dd>
          "{board_feet(tally.waste(top, set.planks))} of {board_feet(tally.volume(set.planks))} board feet"
        </dd>
      }
    </div>
    <div>
      <dt>"Price"</dt>
      <dd>{dollars(tally.price(set.planks))}</dd>
      <dd>"for {set.planks.size.with_noun("plank", "planks")}"</dd>
    </div>
  </dl>
}
