// All of the user's stays, as a landholder and as an owner, with those that need an answer first.
import icons { Icon }
import ../../src/stays
import ./layout { Shell }
import ./stay_list { StaySections }

view StaysScreen() at "/stays" in Shell {
  live mine = await Server.stays.mine()

  <title>"Stays"</title>
  <header>
    <hgroup>
      <h1>"Stays"</h1><p>"Your herds on other people's grass, and theirs on yours."</p>
    </hgroup>
  </header>
  if @mine.is_empty() {
    <div class="empty">
      <Icon name={icons.calendar_range}/>
      <h2>"No stays yet"</h2>
      <p>"Requests that you make, and requests for your paddocks, will be here."</p>
      <a class="button" href="/">"Find grass"</a>
    </div>
  }
  <StaySections rows={@mine}/>
}
