// Entering a herd, and editing it.
import editing { Draft }
import router
import ../../share/feed { Group }
import ../../share/wording
import ../../src/herds { HerdDetails }
import ./layout { Field, Shell }

view NewHerd() at "/herds/new" in Shell {
  var draft = Draft<HerdDetails>.blank().preset((edit new) => {
    new.mob.calves.set(Group { head: 0, weighting: 0.5 })
    new.mob.cows.set(Group { head: 0, weighting: 1 })
    new.mob.bulls.set(Group { head: 0, weighting: 1.5 })
  })

  <title>"Add a herd"</title>
  <h1>"Add a herd"</h1>
  <form
    class="card long-form"
    edits={edit @draft}
    key={1}
    on.submit={
      id = await Server.herds.add(form)
      router.push("/?herd={id}")
    }
  >
    <HerdFields draft={edit @draft}/>
    <footer>
      <button class="primary">"Save herd"</button>
      <button type="button" on.click={router.push("/herds")}>"Cancel"</button>
    </footer>
  </form>
}

view EditHerd(id: Text) at "/herds/{id}" in Shell {
  live herd = await Server.herds.one(id)
  var draft = Draft.of(@herd.details)

  <title>"Edit {@herd.details.name}"</title>
  <header>
    <hgroup>
      <h1>"Edit {@herd.details.name}"</h1>
      <p>
        "Its stays keep the numbers that were agreed. More cattle need the landholder's fresh agreement."
      </p>
    </hgroup>
  </header>
  <form
    class="card long-form"
    edits={edit @draft}
    key={id}
    on.submit={
      await Server.herds.update(id, form)
      router.push("/herds")
    }
  >
    <HerdFields draft={edit @draft}/>
    <footer>
      <button class="primary">"Save herd"</button>
      <button type="button" on.click={router.push("/herds")}>"Cancel"</button>
    </footer>
  </form>
}

view HerdFields(edit draft: Draft<HerdDetails>) {
  <Field label="Herd name" value={edit @draft.name} placeholder="Droughtmaster breeders" required/>
  <p class="muted">
    "A weighting is how much one animal eats, where a standard adult is 1. Raise it for heavy stock or cows in milk."
  </p>
  <GroupFields plural="Calves" singular="Calf" group={edit @draft.mob.calves}/>
  <GroupFields plural="Cows" singular="Cow" group={edit @draft.mob.cows}/>
  <GroupFields plural="Bulls" singular="Bull" group={edit @draft.mob.bulls}/>
  if @draft.mob.value() is some(mob) {
    <output class="tally">{wording.appetite(mob)}</output>
  }
}

view GroupFields(plural: Str, singular: Str, edit group: Draft<Group>) {
  <div class="field-row">
    <Field label={plural} inputmode="numeric" value={edit @group.head} required/>
    <Field label="{singular} weighting" inputmode="decimal" value={edit @group.weighting} required/>
  </div>
}
