// Offering a paddock, and editing the offer.
import editing { Draft }
import router
import ../../share/listing { Listing }
import ../../share/price { Basis }
import ../../src/paddocks
import ./layout { Field, Shell }

view NewPaddock() at "/paddocks/new" in Shell {
  var draft = Draft<Listing>.blank()

  <title>"Offer a paddock"</title>
  <h1>"Offer a paddock"</h1>
  <form
    class="card long-form"
    edits={edit @draft}
    key={1}
    on.submit={
      id = await Server.paddocks.offer(form)
      router.push("/paddocks/{id}")
    }
  >
    <GroundFields draft={edit @draft}/>
    <Field
      label="Feed, in grazing days"
      hint="One grazing day is a day's feed for a standard adult animal. Grass that would carry 200 cows for 60 days is 12,000."
      inputmode="numeric"
      name="feed"
      required
    />
    <TermsFields draft={edit @draft}/>
    <footer>
      <button class="primary">"Put it on the board"</button>
      <button type="button" on.click={router.push("/paddocks")}>"Cancel"</button>
    </footer>
  </form>
}

view EditPaddock(id: Text) at "/paddocks/{id}/edit" in Shell {
  live paddock = await Server.paddocks.one(id)
  var draft = Draft.of(@paddock.listing)

  <title>"Edit {@paddock.listing.name}"</title>
  <header>
    <hgroup>
      <h1>"Edit {@paddock.listing.name}"</h1>
      <p>"Stays keep the dates and the price that they were requested at."</p>
    </hgroup>
  </header>
  <form
    class="card long-form"
    edits={edit @draft}
    key={id}
    on.submit={
      await Server.paddocks.update(id, form)
      router.push("/paddocks/{id}")
    }
  >
    <GroundFields draft={edit @draft}/>
    <TermsFields draft={edit @draft}/>
    <footer>
      <button class="primary">"Save"</button>
      <button type="button" on.click={router.push("/paddocks/{id}")}>"Cancel"</button>
    </footer>
  </form>
}

view GroundFields(edit draft: Draft<Listing>) {
  <div class="field-row">
    <Field label="Paddock name" value={edit @draft.name} placeholder="Bore Paddock" required/>
    <Field
      label="Property and district"
      value={edit @draft.location}
      placeholder="Coolibah Downs, Boulia, Qld"
      required
    />
  </div>
}

view TermsFields(edit draft: Draft<Listing>) {
  <div class="field-row">
    <Field label="Open from" type="date" value={edit @draft.open.first} required/>
    <Field label="Open until" type="date" value={edit @draft.open.last} required/>
  </div>
  <div class="field-row">
    <Field label="Price ($)" inputmode="decimal" value={edit @draft.price.amount} required/>
    <label>
      "Charged"
      <select value={edit @draft.price.basis}>
        for basis in Basis.all { <option value={basis.name}>{basis.label}</option> }
      </select>
    </label>
  </div>
  <label>
    "Water, fences, yards and truck access"
    <textarea rows="3" value={edit @draft.description}></textarea>
  </label>
}
