// What both sides have agreed, with the ways to change it.
import calls { Seen }
import editing { Draft }
import widgets/dialog
import ../../share/days { Span }
import ../../share/legs { Leg }
import ../../share/wording
import ../../src/herds { OwnHerd }
import ../../src/moves { Version }
import ../../src/stay { Side }
import ../../src/stays { StayDetail }
import ./cancel_notes { CancelNote }
import ./layout { Field, SpanFields }
import ./terms { Terms }

pub view AgreementCard(detail: StayDetail, agreed: Span, seen: Seen<Version>) {
  var is_changing = false
  var is_leaving = false
  live row = detail.stay

  <article class="card stack" aria-label="Agreement">
    <h2>"What's agreed"</h2>
    <Terms detail={detail} terms={@row.agreed}/>
    <CancelNote detail={detail} first={agreed.first}/>
    <footer class="row">
      if @row.moves.has(:ask_change) {
        <button class.primary={@row.is_outgrown} on.click={@is_changing = true}>
          "Ask for a change"
        </button>
      }
      if @row.moves.has(:leave_early) and agreed.last > max(agreed.first, detail.today) {
        <button on.click={@is_leaving = true}>{early_end_label(@row.side)}</button>
      }
      if @row.moves.has(:cancel) {
        <button
          class="ghost"
          on.click={
            warning: Text = if @row.is_other_disabled {
              "{@row.other_person} won't be mailed, since their account is disabled."
            } else {
              "{@row.other_person} will be told, and the days and the feed go back on the board."
            }
            if await dialog.confirm(
              "Cancel this stay?",
              warning,
              accept: "Yes, cancel it",
              decline: "Keep it",
              is_destructive: true,
            ) {
              await Server.moves.cancel(seen)
            }
          }
        >
          "Cancel the stay"
        </button>
      }
    </footer>
    if @is_leaving {
      <LeavingEarly side={@row.side} agreed={agreed} seen={seen} on.close={@is_leaving = false}/>
    }
    if @is_changing and detail.herd is some(herd) {
      <ChangeRequest
        detail={detail}
        herd={herd}
        agreed={agreed}
        seen={seen}
        on.close={@is_changing = false}
      />
    }
  </article>
}

view ChangeRequest(detail: StayDetail, herd: OwnHerd, agreed: Span, seen: Seen<Version>, on.close) {
  live sending = calls.deciding_on(herd)

  // Starting tomorrow leaves the landholder time to answer.
  var draft = Draft<Span>.blank().preset((edit new) => {
    new.set(
      agreed.from(detail.today.plus_days(1) else detail.today)
        else agreed.from(detail.today)
        else agreed
    )
  })

  <dialog.Dialog aria-label="Change" on.close={on.close()}>
    <form
      edits={edit @draft}
      key={1}
      on.submit={
        await Server.moves.ask_change(seen, @sending.seen, form)
        on.close()
      }
    >
      <hgroup>
        <h2>"Ask for a change"</h2>
        <p>
          "To bring a different number of cattle, or to stay longer. {detail.stay.other_person} has to agree first."
        </p>
      </hgroup>
      <div class="tally two-lines">
        <strong>{wording.make_up(herd.details.mob)}</strong>
        <small>{wording.appetite(herd.details.mob)}</small>
        <a href="/herds/{herd.id}">"Edit the herd"</a>
      </div>
      <SpanFields span={edit @draft} first_label="Change from"/>
      if @draft.value() is some(span) {
        changed = legs.followed_by(detail.stay.agreed, Leg { span, mob: herd.details.mob })
        <output>
          "The whole stay would use {wording.grazing_days(legs.total_feed(changed))}, for {wording.dollars(legs.total_agistment(changed, detail.stay.price))} in agistment."
        </output>
      }
      <footer>
        <button class="primary">"Ask {detail.stay.other_person}"</button>
        <button type="button" on.click={on.close()}>"Close"</button>
      </footer>
    </form>
  </dialog.Dialog>
}

table early_end_label(side: Side) -> Str {
  :owner  => "Leave early"
  :holder => "End the stay early"
}

view LeavingEarly(side: Side, agreed: Span, seen: Seen<Version>, on.close) {
  <dialog.Dialog aria-label="Leaving early" on.close={on.close()}>
    <form
      on.submit={
        await Server.moves.leave_early(seen, form)
        on.close()
      }
    >
      <hgroup>
        <h2>{early_end_label(side)}</h2>
        <p>
          "The stay runs to {wording.day(agreed.last)}. The days that {if side is :owner { "you give up" } else { "you take off" }} go back on the board, with their feed."
        </p>
      </hgroup>
      <Field label="New last day" name="last_day" type="date" required/>
      <footer>
        <button class="primary">
          {if side is :owner { "Give up the rest" } else { "End the stay" }}
        </button>
        <button type="button" on.click={on.close()}>"Close"</button>
      </footer>
    </form>
  </dialog.Dialog>
}
