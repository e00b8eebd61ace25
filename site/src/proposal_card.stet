// A proposal that's waiting for an answer, with the answers that the user can give.
import calls { Seen }
import editing { Draft }
import widgets/dialog
import ../../share/days { Span }
import ../../share/legs
import ../../share/wording
import ../../src/moves { Version }
import ../../src/stay { Proposal }
import ../../src/stays { ShownStay, StayDetail }
import ./cancel_notes { ProposedCancelNote }
import ./layout { SpanFields }
import ./terms { Terms }

pub view ProposalCard(detail: StayDetail, proposal: Proposal, seen: Seen<Version>) {
  var is_shortening = false
  live row = detail.stay

  <article class="card stack proposal" aria-label="Proposal">
    <hgroup>
      <h2>{headline(@row, proposal)}</h2>
      <p>{explanation(@row, proposal)}</p>
    </hgroup>
    <Terms detail={detail} terms={legs.followed_by(@row.agreed, proposal.leg)}/>
    if @row.obstacle is some(reason) {
      <p class="alert warning">"This can't be accepted as it stands. {reason}"</p>
    } else if not @row.is_other_disabled {
      <ProposedCancelNote detail={detail} proposed={proposal.leg.span}/>
    }
    <footer class="row">
      if @row.moves.has(:accept) and @row.obstacle is none {
        <button class="primary" on.click={await Server.moves.accept(seen)}>"Accept"</button>
      }
      if @row.moves.has(:offer_shorter) {
        <button on.click={@is_shortening = true}>"Offer a shorter stay"</button>
      }
      if @row.moves.has(:decline) {
        <button
          class="ghost"
          on.click={
            if await dialog.confirm(
              "Decline this?",
              consequence(@row),
              accept: "Yes, decline",
              decline: "Not yet",
            ) {
              await Server.moves.decline(seen)
            }
          }
        >
          "Decline"
        </button>
      }
      if @row.moves.has(:withdraw) {
        <button
          class="ghost"
          on.click={
            if await dialog.confirm(
              "Withdraw this?",
              consequence(@row),
              accept: "Yes, withdraw",
              decline: "Keep it",
            ) {
              await Server.moves.withdraw(seen)
            }
          }
        >
          "Withdraw"
        </button>
      }
    </footer>
    if @is_shortening {
      <ShorterOffer
        detail={detail}
        proposal={proposal}
        seen={seen}
        on.close={@is_shortening = false}
      />
    }
  </article>
}

fn headline(row: ShownStay, proposal: Proposal) -> Text {
  who = if proposal.by == row.side { "You've" } else { "{row.other_person} has" }
  if proposal.by is :holder { return "{who} offered a shorter stay" }
  if row.agreed.is_empty() { "{who} requested these dates" } else { "{who} asked for a change" }
}

fn explanation(row: ShownStay, proposal: Proposal) -> Text {
  until = if proposal.by == row.side {
    "until {row.other_person} accepts"
  } else {
    "until you accept"
  }

  if not row.agreed.is_empty() {
    return "This is how the stay would look. What's agreed stands {until}."
  }

  if proposal.by is :owner { return "Nothing is booked {until}." }
  "The request was for {wording.span(row.requested.span)}. Nothing is booked {until}."
}

fn consequence(row: ShownStay) -> Str {
  if row.agreed.is_empty() {
    "That ends the request, with nothing booked."
  } else {
    "The stay goes on as it was agreed."
  }
}

view ShorterOffer(detail: StayDetail, proposal: Proposal, seen: Seen<Version>, on.close) {
  var draft =
    Draft<Span>.blank().preset((edit new) => new.set(detail.what_fits else proposal.leg.span))

  <dialog.Dialog aria-label="Shorter stay" on.close={on.close()}>
    <form
      edits={edit @draft}
      key={1}
      on.submit={
        await Server.moves.offer_shorter(seen, form)
        on.close()
      }
    >
      <hgroup>
        <h2>"Offer a shorter stay"</h2>
        <p>"Choose any part of {wording.span(proposal.leg.span)}."</p>
      </hgroup>
      <SpanFields span={edit @draft}/>
      if @draft.value() is some(span) {
        mob = proposal.leg.mob
        <output class="tally">
          "{wording.day_count(span.days())}, using {wording.grazing_days(mob.feed_for(span))}, for {wording.dollars(detail.stay.price.agistment(mob, span))}"
        </output>
        <ProposedCancelNote detail={detail} proposed={span}/>
      }
      <footer>
        <button class="primary">"Send the offer"</button>
        <button type="button" on.click={on.close()}>"Close"</button>
      </footer>
    </form>
  </dialog.Dialog>
}
