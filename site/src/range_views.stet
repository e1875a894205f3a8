// A range of responses, in words and on the ladder.
import ../../share/direction { isolated }
import ../../share/guide { Guide }
import ../../share/range { Bound, Exceptions, Range }

pub fn range_words(guide: Guide, range: Range, exceptions: Exceptions) -> Text {
  if range.is_split() { return "Earlier rulings disagree" }

  names = guide.ladder.map(response => isolated(response.name))
  match range.rungs() {
    (none, none) => if exceptions.count == 0 { "No comparable case" } else { "No range" }
    (some(low), none) if low < names.size - 1 => "{names[low]} or harsher"
    (none, some(high)) if high > 0 => "{names[high]} or milder"
    (some(low), some(high)) if low < high => "{names[low]} to {names[high]}"
    (some(only), _) | (_, some(only)) => names[only]
  }
}

// The range, and the cases that set its ends. If it `is_current`, a disagreement leads to the list.
pub view RangeSummary(
  guide: Guide,
  range: Range,
  exceptions: Exceptions,
  is_current: Bool = false,
) {
  live words = range_words(guide, range, exceptions)

  <div class="range" class.disputed={range.is_split()}>
    <strong role="status">
      if is_current and range.is_split() {
        <a href="/review/disagreements">{@words}</a>
      } else {
        {@words}
      }
    </strong>
    <ul>
      if range.floor is some(floor) and range.floor == range.ceiling {
        <Citation guide={guide} bound={floor} how="rated the same"/>
      } else {
        if range.floor is some(floor) {
          <Citation guide={guide} bound={floor} how="no worse"/>
        }
        if range.ceiling is some(ceiling) {
          <Citation guide={guide} bound={ceiling} how="at least as bad"/>
        }
      }
      if range == Range {} {
        <li>
          match exceptions.count {
            0 => "No earlier case was milder, the same or worse on every factor."
            1 => "The only comparable case was marked as an exception."
            else => "The only comparable cases were marked as exceptions."
          }
        </li>
      }
    </ul>
  </div>
}

view Citation(guide: Guide, bound: Bound, how: Str) {
  <li>
    <a href="/cases/{bound.case_number}">"Case {bound.case_number}"</a>
    " was {how}, and got “{isolated(guide.ladder[bound.rung].name)}”."
  </li>
}

// The whole ladder, with a band beside the responses that are in the range. `row` draws what's on
// each rung. With `exceptions`, it also shows the responses for which just those call for a reason.
pub view Ladder(
  guide: Guide,
  range: Range,
  exceptions: Exceptions = Exceptions {},
  chosen_id: Int?,
  harsher_label: Str,
  row: view(Int),
) {
  <ol class="ladder">
    for rung, response in guide.ladder {
      is_cited = range.floor?.rung == rung or range.ceiling?.rung == rung
      if response.is_retired and not is_cited { continue }

      fit = range.fit(rung)
      <li class="fit-{fit.name}" class.chosen={chosen_id == response.id}>
        row(rung)
        <small class="zone">
          match fit {
            :unprecedented => ""
            :consistent => "In range"
            :milder => "Milder"
            :harsher => "{harsher_label}"
          }
          if range.objection(exceptions, rung)?.is_exception == true {
            " " <span class="needs-reason">"Needs a reason"</span>
          }
        </small>
      </li>
    }
  </ol>
}
