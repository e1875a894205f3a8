// Small marks that several screens use.
import locale
import ../../share/direction { isolated }
import ../../share/guide { Factor, Ratings }
import ../../share/range { Fit }
import ../../src/cases { Remark, Status, Summary }

// What goes under a case's title in a list.
pub fn byline(summary: Summary) -> Text { "Case {summary.number} · {isolated(summary.moderator)}" }

pub fn dated_byline(summary: Summary) -> Text {
  "{byline(summary)} · {locale.moment_date(summary.ruled_at)}"
}

// Rising bars that show how far up a factor's levels a rating is. The level's name always goes
// beside them, so a screen reader skips them.
pub view Pips(filled: Int, total: Int) {
  <span class="pips" aria-hidden="true">
    for step in 1..=total {
      <i class.filled={step <= filled} style.height="{25 + 75 * step / total}%"></i>
    }
  </span>
}

// The level that a case was given for one factor.
pub view Rating(factor: Factor, ratings: Ratings) {
  <span class="rating" class.muted={not ratings.has(factor.id)}>
    if ratings.has(factor.id) {
      severity = factor.severity(ratings)
      <Pips filled={severity + 1} total={factor.levels.size}/>
      {factor.levels[severity].name}
    } else {
      <Pips filled={0} total={factor.levels.size}/>
      "Unknown"
    }
  </span>
}

pub view RatingList(factors: [Factor], ratings: Ratings) {
  <dl class="ratings">
    for factor in factors {
      <div><dt>{factor.name}</dt><dd><Rating factor={factor} ratings={ratings}/></dd></div>
    }
  </dl>
}

pub table fit_label(fit: Fit) -> Str {
  :unprecedented => "First of its kind"
  :consistent    => "In range"
  :milder        => "Milder"
  :harsher       => "Harsher"
}

pub view FitBadge(fit: Fit) {
  <span
    class="badge"
    class.success={fit is :consistent}
    class.primary={fit is :milder}
    class.warning={fit is :harsher}
  >
    {fit_label(fit)}
  </span>
}

pub table status_label(status: Status) -> Str {
  :standing   => "Stands"
  :in_review  => "In review"
  :upheld     => "Upheld"
  :overturned => "Overturned"
}

pub view ExceptionBadge() { <span class="badge hue-4">"Exception"</span> }

// What an administrator wrote as she marked an exception.
pub view Explanation(remark: Remark) {
  <span class="written explanation">
    <b>"{isolated(remark.author)}: "</b>{isolated(remark.text else "")}
  </span>
}

pub view StatusMark(status: Status) {
  <span
    class="status"
    class.warning={status is :in_review}
    class.success={status is :upheld}
    class.danger={status is :overturned}
  >
    {status_label(status)}
  </span>
}
