// The fields that tops and planks have in common.
import editing { Draft }
import ../../share/lumber { Dimensions, Wood }
import ./layout { Field }

pub view WoodField(edit wood: Draft<Wood>) {
  <div>
    <label>
      "Wood"
      <select value={edit @wood} required>
        <option value="">"Choose…"</option>
        for choice in Wood.all { <option value={choice.name}>{choice.label}</option> }
      </select>
    </label>
  </div>
}

pub view SizeFields(edit size: Draft<Dimensions>, width_id: HtmlName? = none) {
  <Field label="Length" value={edit @size.length} required autocomplete="off"/>
  <Field label="Width" id={width_id} value={edit @size.width} required autocomplete="off"/>
  <Field label="Thickness" value={edit @size.thickness} required autocomplete="off"/>
}

pub const size_hint =
  "Sizes are in inches. You can write 1 3/4, 1.75, 7/4, or 8' 6 for feet and inches."
