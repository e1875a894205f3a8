// The rulings that disagree with a case, and those that went by it.
import ../../src/related { Related, Selection }
import ./marks { byline }

pub view RelatedCases(cases: Related) {
  if cases.disagreeing.total + cases.citing.total == 0 { return }

  <section class="card stack" aria-label="Related cases">
    <h2>"Related cases"</h2>
    <CaseList heading="Rulings that disagree with this one" selection={cases.disagreeing}/>
    <CaseList heading="Later rulings whose range it set" selection={cases.citing}/>
  </section>
}

view CaseList(heading: Str, selection: Selection) {
  if selection.total == 0 { return }

  <div>
    <h3 class="eyebrow">"{heading} ({selection.total})"</h3>
    <ul class="list" aria-label={heading}>
      for case in selection.newest {
        <li>
          <div>
            <a href="/cases/{case.number}">{case.title}</a>
            <small>{byline(case)}</small>
          </div>
          <strong>{case.response}</strong>
        </li>
      }
    </ul>
    if selection.total > selection.newest.size {
      <small class="muted">"And {selection.total - selection.newest.size} older."</small>
    }
  </div>
}
