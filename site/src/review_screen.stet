// The rulings that are waiting for an administrator, who decides on each one's own screen.
import icons { Icon }
import ../../share/direction { isolated }
import ../../src/cases
import ../../src/review_queue { Waiting }
import ./layout { Shell }
import ./marks { ExceptionBadge, dated_byline }

view ReviewScreen() at "/review" in Shell {
  live oldest = await Server.review_queue.oldest()
  live counts = await Server.cases.counts()

  <title>"Review"</title>
  <header>
    <hgroup>
      <h1>"Review"</h1>
      <p>
        "These wait for an administrator to uphold or overturn them. All but exceptions guide other cases meanwhile."
      </p>
    </hgroup>
    <a class="button" href="/review/disagreements">"Rulings that disagree"</a>
  </header>
  if @oldest.is_empty() {
    <div class="empty">
      <Icon name={icons.check_check}/>
      <h2>"Nothing is waiting"</h2>
      <p>
        "A ruling comes here if it's outside its range or replaces an overturned one, or if a moderator asks for a review."
      </p>
    </div>
  }
  <ol class="queue">
    for waiting in @oldest key waiting.summary.number { <WaitingCase waiting={waiting}/> }
  </ol>
  if @counts.in_review > @oldest.size {
    <p class="muted">"These are the oldest {@oldest.size} of {@counts.in_review.with_commas()}."</p>
  }
}

view WaitingCase(waiting: Waiting) {
  live summary = waiting.summary

  <li class="card">
    <div class="about">
      <h2><a href="/cases/{@summary.number}">{@summary.title}</a></h2>
      <small class="muted">{dated_byline(@summary)}</small>
      if waiting.words is some(words) { <blockquote class="written">{words}</blockquote> }
    </div>
    <div class="outcome">
      <strong>{@summary.response}</strong>
      if @summary.is_exception { <ExceptionBadge/> }
      for i, cause in waiting.causes key i {
        match cause {
          :replaces(number) => <span class="badge danger">"Rules again on case {number}"</span>
          :harsher(number) => <span class="badge warning">"Harsher than case {number}"</span>
          :milder(number) => <span class="badge primary">"Milder than case {number}"</span>
          :asked_by(name) => <span class="badge">"{isolated(name)} asked for a review"</span>
        }
      }
    </div>
  </li>
}
