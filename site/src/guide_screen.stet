// The guide that's in force, for everyone to read.
import icons { Icon }
import ../../src/editions
import ./layout { Shell }

view GuideScreen() at "/guide" in Shell {
  live current = await Server.editions.current()

  <title>"The guide"</title>
  if @current.published is none { <NoGuide/> }
}

pub view NoGuide() {
  <div class="empty">
    <Icon name={icons.list_ordered}/>
    <h1>"There's no guide yet"</h1>
    <p>"Rulings can begin once your administrator has set out the factors and the responses."</p>
  </div>
}

view Home() at "/" in Shell { <a href="/guide">"Read the guide"</a> }
