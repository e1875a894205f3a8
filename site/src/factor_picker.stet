// The part of the ruling form where a moderator rates the factors.
import ../../share/direction { isolated }
import ../../share/guide { Factor }
import ../../src/guidance { Guidance }
import ./marks { Pips }
import ./range_views { range_words }

// `on.pick` is given a level's id, or none for unknown. The names only group the radio buttons, so
// `form` keeps them from being read as fields of the form that they're in.
pub view FactorPicker(factor: Factor, level_id: Int?, on.pick: Int?) {
  <fieldset>
    <legend>
      <strong>{isolated(factor.name)}</strong> " "
      <span class="muted">{isolated(factor.question)}</span>
    </legend>
    <div class="choices">
      <label class="unknown">
        <input
          type="radio"
          name="factor-{factor.id}"
          form="none"
          aria-label="{factor.name}: Unknown"
          checked={level_id is none}
          on.change={on.pick(none)}
        />
        "Unknown"
      </label>
      for position, level in factor.levels {
        <label>
          <input
            type="radio"
            name="factor-{factor.id}"
            form="none"
            aria-label="{factor.name}: {level.name}"
            checked={level_id == level.id}
            on.change={on.pick(level.id)}
          />
          <Pips filled={position + 1} total={factor.levels.size}/>
          {level.name}
        </label>
      }
    </div>
  </fieldset>
}

// The unknown factors that could move the range.
pub view Doubts(advice: Guidance) {
  if advice.doubts.is_empty() { return }

  <div class="doubts">
    <h3 class="eyebrow">"Worth finding out"</h3>
    for doubt in advice.doubts {
      factor = advice.guide.factors.first_where(it => it.id == doubt.factor_id) else continue
      worst = factor.levels.last() else continue
      <p class="doubt">
        "If {isolated(factor.name)} turns out to be “{isolated(worst.name)}”: "
        <strong>{range_words(advice.guide, doubt.range, doubt.exceptions)}</strong>
        if doubt.range.is_split() and doubt.range.rungs() is (some(floor), some(ceiling)) {
          ", with “{isolated(advice.guide.ladder[floor].name)}” for a case that was no worse, and “{isolated(advice.guide.ladder[ceiling].name)}” for one at least as bad."
        }
      </p>
    }
  </div>
}
