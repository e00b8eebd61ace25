// All of the user's stays, as a landholder and as an owner, with those that need an answer first.
import icons { Icon }
import ../../src/stays { ShownStay }
import ./layout { Shell }
import ./stay_list { StaySection }

table Heading | title: Str {
  yours       | "Waiting for your answer"
  theirs      | "Waiting for their answer"
  agreed      | "Agreed"
  past        | "Past"
}

fn heading_for(row: ShownStay) -> Heading {
  if row.proposal is some(proposal) {
    return if proposal.by == row.side { :theirs } else { :yours }
  }

  if row.stage is :booked | :grazing { :agreed } else { :past }
}

view StaysScreen() at "/stays" in Shell {
  live mine = await Server.stays.mine()

  <title>"Stays"</title>
  <header>
    <hgroup>
      <h1>"Stays"</h1><p>"Your herds on other people's grass, and theirs on yours."</p>
    </hgroup>
  </header>
  if @mine.is_empty() {
    <div class="empty">
      <Icon name={icons.calendar_range}/>
      <h2>"No stays yet"</h2>
      <p>"Requests that you make, and requests for your paddocks, will be here."</p>
      <a class="button" href="/">"Find grass"</a>
    </div>
  }
  for heading in Heading.all {
    <StaySection title={heading.title} rows={@mine.filter(row => heading_for(row) == heading)}/>
  }
}
