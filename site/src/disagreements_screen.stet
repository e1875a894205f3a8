// The rulings that disagree with others, beginning with the one that disagrees with most.
import icons { Icon }
import ../../src/disagreements { Disputed }
import ./layout { Shell }
import ./marks { byline }

view DisagreementsScreen(edit limit: Size = 25) at "/review/disagreements" in Shell {
  live found = await Server.disagreements.most(@limit)

  <title>"Rulings that disagree"</title>
  <header>
    <hgroup>
      <h1>"Rulings that disagree"</h1>
      <p>
        "Two rulings disagree if one was no worse and got more. An administrator can overturn one that's wrong, or mark it as an exception if it's right for reasons of its own."
      </p>
    </hgroup>
  </header>
  if @found.total == 0 {
    <div class="empty">
      <Icon name={icons.check_check}/>
      <h2>"No rulings disagree"</h2>
      <p>"That's by today's guide, leaving out exceptions and overturned rulings."</p>
    </div>
  } else {
    <ol class="list" aria-label="Rulings that disagree">
      for disputed in @found.first key disputed.summary.number { <Entry disputed={disputed}/> }
    </ol>
  }
  if @found.total > @found.first.size {
    <div class="row">
      <button type="button" on.click={@limit += 25}>"Show more"</button>
      <span class="muted">
        "These are the first {@found.first.size.with_commas()} of {@found.total.with_commas()}."
      </span>
    </div>
  }
}

view Entry(disputed: Disputed) {
  live summary = disputed.summary

  <li>
    <div>
      <a href="/cases/{@summary.number}">{@summary.title}</a>
      <small>{byline(@summary)}</small>
    </div>
    <div class="outcome">
      <strong>{@summary.response}</strong>
      <small>"Disagrees with {disputed.count.with_commas()}"</small>
    </div>
  </li>
}
