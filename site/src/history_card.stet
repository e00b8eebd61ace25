// What has happened in a stay, and the form that sends the other side a message.
import widgets/relative_time { RelativeTime }
import ../../src/history { ShownEvent }

pub view HistoryCard(stay_id: Str, other_person: Str, events: List<ShownEvent>) {
  <aside class="card stack" aria-label="History">
    <h2>"History and messages"</h2>
    <ol class="history">
      for entry in events {
        <li>
          <p>"{if entry.is_own { "You" } else { other_person }} {entry.step.told()}"</p>
          if entry.step is :wrote(message) {
            <blockquote class="typed" class.own={entry.is_own}>{message}</blockquote>
          }
          <RelativeTime at={entry.at} is_past={true} class="muted"/>
        </li>
      }
    </ol>
    <form
      key={stay_id}
      on.submit={
        await Server.history.write(stay_id, form)
        form.reset()
      }
    >
      <label>
        "Message to {other_person}"
        <textarea
          name="message"
          rows="2"
          placeholder="Your phone number, directions, when the trucks are due"
          required
        ></textarea>
      </label>
      <div><button>"Send"</button></div>
    </form>
  </aside>
}
