// The guide that's in force, for everyone to read.
import icons { Icon }
import locale
import ../../share/direction { isolated }
import ../../src/account { Me }
import ../../src/editions
import ../../share/guide { Factor }
import ./marks { Pips }
import ./layout { Shell }

view GuideScreen() at "/guide" in Shell {
  live current = await Server.editions.current()
  live me = await Server.account.me()

  <title>"The guide"</title>
  if @current.published is some(published) {
    <header>
      <hgroup>
        <h1>"The guide"</h1>
        <p>
          "Edition {@current.edition}, published by {isolated(published.author)} on "
          {locale.moment_date(published.at)}
        </p>
      </hgroup>
      if @me.role is :administrator {
        <a class="button" href="/guide/edit"><Icon name={icons.pencil}/>"Edit the guide"</a>
      }
    </header>
    <div class="columns">
      <section class="stack">
        <hgroup><h2>"Factors"</h2><p>"What makes misconduct more serious."</p></hgroup>
        <div class="stack">
          for factor in @current.guide.factors { <FactorCard factor={factor}/> }
        </div>
      </section>
      <section class="stack">
        <hgroup><h2>"Ladder of responses"</h2><p>"From the mildest to the harshest."</p></hgroup>
        <ol class="steps card">
          for response in @current.guide.ladder {
            <li class.retired={response.is_retired}>
              <h3><PartName name={response.name} is_retired={response.is_retired}/></h3>
              <p class="muted">{response.description}</p>
            </li>
          }
        </ol>
      </section>
    </div>
    <HowItWorks/>
  } else {
    <NoGuide me={@me}/>
  }
}

view FactorCard(factor: Factor) {
  <article class="factor card" class.retired={factor.is_retired}>
    <h3><PartName name={factor.name} is_retired={factor.is_retired}/></h3>
    <p class="muted">{factor.question}</p>
    <ol class="levels">
      for position, level in factor.levels {
        <li><Pips filled={position + 1} total={factor.levels.size}/>{level.name}</li>
      }
    </ol>
  </article>
}

view PartName(name: Str, is_retired: Bool) {
  {isolated(name)}
  if is_retired { " " <span class="badge">"Retired"</span> }
}

view HowItWorks() {
  <section>
    <h2>"How precedent works"</h2>
    <dl class="columns principles">
      <div>
        <dt>"Cases that were no worse set the start"</dt>
        <dd>
          "If an earlier case was no worse on any factor, this one should get at least as much."
        </dd>
      </div>
      <div>
        <dt>"Cases that were at least as bad set the end"</dt>
        <dd>
          "Going further than one of those needs a written reason, which the whole team can read."
        </dd>
      </div>
      <div>
        <dt>"Doubt goes in the member's favor"</dt>
        <dd>
          "An unknown factor counts as its mildest level. An overturned ruling doesn't count at all."
        </dd>
      </div>
      <div>
        <dt>"An exception sets neither end"</dt>
        <dd>
          "It was right for reasons of its own. If it was at least as bad, going further than it still needs a reason."
        </dd>
      </div>
    </dl>
  </section>
}

pub view NoGuide(me: Me) {
  <div class="empty">
    <Icon name={icons.list_ordered}/>
    <h1>"There's no guide yet"</h1>
    if me.role is :administrator {
      <p>
        "Set out what makes misconduct more serious, and the responses that your team can give."
      </p>
      <a class="button primary" href="/guide/edit">"Set up the guide"</a>
    } else {
      <p>"Rulings can begin once your administrator has set out the factors and the responses."</p>
    }
  </div>
}
