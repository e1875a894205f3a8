// The earlier cases that bear on a report, each of which opens to a comparison with it.
import ../../share/direction { isolated }
import ../../share/guide { Guide, Ratings }
import ../../src/guidance { EarlierCase, Group, Guidance, Relation }
import ./marks { Explanation, Rating, dated_byline }

table heading(relation: Relation) -> Str {
  :worse  => "Worse than this one"
  :same   => "Rated the same"
  :milder => "Milder than this one"
}

// A case whose number is over `just_saved_after` gets the badge "Just saved".
pub view EarlierCases(advice: Guidance, ratings: Ratings, just_saved_after: Int, on.more) {
  live groups = advice.groups.filter(group => not group.closest.is_empty())
  live has_more = @groups.any(group => total(group) > group.closest.size)
    or advice.exceptions.count > advice.closest_exceptions.size

  <section class="card stack" aria-label="Earlier cases">
    <hgroup>
      <h2>"Earlier cases"</h2>
      <p>
        match (@groups.size, advice.exceptions.count) {
          (0, 0) => "None can be compared with this one, so your ruling will set the precedent."
          (
            0,
            1,
          ) => "The only comparable case is an exception, so your ruling will set the precedent."
          (
            0,
            _,
          ) => "The only comparable cases are exceptions, so your ruling will set the precedent."
          else => "A case that was worse in one way and milder in another is left out."
        }
      </p>
    </hgroup>
    for group in @groups {
      <div class="group-{group.relation.name}">
        <h3 class="eyebrow">"{heading(group.relation)} ({total(group)})"</h3>
        for earlier in group.closest key earlier.summary.number {
          <Entry
            earlier={earlier}
            guide={advice.guide}
            ratings={ratings}
            is_new={earlier.summary.number > just_saved_after}
          />
        }
      </div>
    }
    if advice.exceptions.count > 0 {
      <div class="group-exceptions">
        <h3 class="eyebrow">"Exceptions, which set no range ({advice.exceptions.count})"</h3>
        for exception in advice.closest_exceptions key exception.earlier.summary.number {
          <Entry
            earlier={exception.earlier}
            guide={advice.guide}
            ratings={ratings}
            is_new={exception.earlier.summary.number > just_saved_after}
          >
            <small>{heading(exception.relation)}</small>
            <Explanation remark={exception.explanation}/>
          </Entry>
        }
      </div>
    }
    if @has_more {
      <button type="button" on.click={on.more()}>"Show more cases"</button>
    }
  </section>
}

fn total(group: Group) -> Int { group.by_rung.sum() }

// Its children go under the case's title, where they show without opening it.
view Entry(earlier: EarlierCase, guide: Guide, ratings: Ratings, is_new: Bool, children: view()) {
  live summary = earlier.summary

  <details>
    <summary>
      <span class="about">
        <span class="title">{@summary.title}</span>
        <small>{dated_byline(@summary)}</small>
        children()
      </span>
      <span class="outcome">
        if is_new { <span class="badge primary">"Just saved"</span> }
        if @summary.status is :in_review { <span class="badge">"In review"</span> }
        <strong>{@summary.response}</strong>
      </span>
    </summary>
    <div class="stack body">
      if not earlier.details.is_blank() { <p class="written">{earlier.details}</p> }
      if earlier.reason is some(reason) {
        <p class="written"><b>"Reason: "</b>{isolated(reason)}</p>
      }
      <table>
        <thead>
          <tr><th>"Factor"</th><th>"Case {@summary.number}"</th><th>"This report"</th></tr>
        </thead>
        <tbody>
          for factor in guide.active_factors() {
            <tr class.differs={factor.severity(earlier.ratings) != factor.severity(ratings)}>
              <th scope="row">{factor.name}</th>
              <td><Rating factor={factor} ratings={earlier.ratings}/></td>
              <td><Rating factor={factor} ratings={ratings}/></td>
            </tr>
          }
        </tbody>
      </table>
      <a href="/cases/{@summary.number}">"Open case {@summary.number}"</a>
    </div>
  </details>
}
