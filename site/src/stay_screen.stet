// One stay, as either of its sides sees it.
import calls
import ../../share/days { Span }
import ../../share/feed { Mob }
import ../../share/legs
import ../../share/wording
import ../../src/history
import ../../src/stays { ShownStay, StayDetail }
import ./agreement_card { AgreementCard }
import ./history_card { HistoryCard }
import ./layout { Fact, Shell }
import ./proposal_card { ProposalCard }
import ./stay_list { StageBadges }
import ./terms { Terms }
import ./timeline { Timeline, shaded }

view StayScreen(id: Text) at "/stays/{id}" in Shell {
  live detail = await Server.stays.one(id)
  live events = await Server.history.of_stay(id)
  live row = @detail.stay

  // This is here, and not in the cards, so that it also notices a change that replaces a card.
  live decision = calls.deciding_on(@row.version)

  <title>{stay_list.title_of(@row)}</title>
  <header>
    <hgroup>
      <h1>{stay_list.title_of(@row)}</h1>
      <p>"{@row.location} · {stay_list.counterpart(@row)}"</p>
    </hgroup>
    <StageBadges row={@row}/>
  </header>
  if @row.is_other_disabled {
    <p class="alert warning">
      "{@row.other_person}'s account is disabled. Nothing can be accepted or proposed here unless staff enable it again."
    </p>
  }
  if @detail.herd is some(herd) { <OutgrownWarnings row={@row} mob={herd.details.mob}/> }
  <div class="beside">
    <div class="stack">
      if @row.proposal is some(proposal) {
        <ProposalCard detail={@detail} proposal={proposal} seen={@decision.seen}/>
      }
      if legs.whole_span(@row.agreed) is some(agreed) {
        <AgreementCard detail={@detail} agreed={agreed} seen={@decision.seen}/>
      } else if @row.proposal is none {
        <article class="card stack">
          <hgroup><h2>"What was requested"</h2><p>"Nothing is booked."</p></hgroup>
          <Terms detail={@detail} terms={[@row.requested]}/>
        </article>
      }
    </div>
    <div class="stack">
      <PaddockCard detail={@detail}/>
      <HistoryCard stay_id={id} other_person={@row.other_person} events={@events}/>
    </div>
  </div>
}

view OutgrownWarnings(row: ShownStay, mob: Mob) {
  if not row.outgrown_days.is_empty() {
    dates = row.outgrown_days.map(span => wording.span(span)).join(" and ")
    <p class="alert warning">
      "Your herd is now larger than the one agreed for {dates}. The extra cattle aren't covered then, unless {row.other_person} agrees to a change for that time."
    </p>
  }
  if row.proposal is some(proposal) and mob.is_larger_than(proposal.leg.mob) {
    <p class="alert warning">
      "Your herd is now larger than the one that's proposed below. The extra cattle aren't covered unless you ask again and {row.other_person} agrees."
    </p>
  }
}

view PaddockCard(detail: StayDetail) {
  row = detail.stay
  agreed = row.agreed.map(leg => leg.span)
  proposed: List<Span> = if row.proposal is some(proposal) { [proposal.leg.span] } else { [] }

  <aside class="card stack">
    <h2>
      if row.side is :owner {
        <a href="/grass/{row.paddock_id}?herd={row.herd_id}">{row.paddock_name}</a>
      } else {
        <a href="/paddocks/{row.paddock_id}">{row.paddock_name}</a>
      }
    </h2>
    <Timeline
      window={timeline.widened(detail.open, agreed + proposed)}
      bands={shaded(detail.taken, :taken) + shaded(agreed, :agreed) + shaded(proposed, :proposed)}
    />
    <dl class="facts">
      <Fact label="Feed not yet booked">{wording.grazing_days(detail.feed_left)}</Fact>
    </dl>
  </aside>
}
