// Where an expedition's next carver writes their leg.
import calls
import locale
import router
import ../../share/company
import ../../share/passage { Passage, words_of }
import ../../src/expedition { NextLeg }
import ../../src/expedition_view { ExpeditionView }
import ../../src/legs
import ./layout { Shell }
import ./passage_field { PassageField, Preview }
import ./whats_next { WhatsNext }
import ./wording

view LegCarveScreen(code: Text) at "/expeditions/{code}/carve" in Shell {
  live expedition = await Server.expedition_view.show(code)
  live to_carve: NextLeg? = if @expedition.outlook is :between_legs(next)
      and next.carver_id == wording.you_in(@expedition).id {
    next
  } else {
    none
  }

  // It's kept here, so that what they've written outlasts their turn to carve.
  var text = ""

  <title>"Carve a leg"</title>
  <main class="flow">
    if @to_carve is some(next) {
      <hgroup>
        <h1>"Carve leg {next.number} for {wording.member_name(@expedition, next.traveler_id)}"</h1>
        <p>
          "Write about forty words, by {locale.date_time(next.deadline)}. "
          "The leg begins as soon as you carve them."
        </p>
      </hgroup>
    } else {
      <h1>"It isn't your turn to carve"</h1>
      <WhatsNext code={code}/>
    }
    <div class="with-aside">
      <Preview words={words_of(@text)}/>
      if @to_carve is some(next) {
        <LegForm expedition={@expedition} next={next} text={edit @text}/>
      } else if not @text.is_blank() {
        <label class="card first-on-phone">
          "Passage" <textarea readonly value={@text}></textarea>
        </label>
      }
    </div>
  </main>
}

view LegForm(expedition: ExpeditionView, next: NextLeg, edit text: Text) {
  live decision = calls.deciding_on(next)

  fn carve(passage: Passage) {
    leg = await Server.legs.carve(expedition.code, @decision.seen, passage) catch error {
      // Only the page's own refusal is reworded, since the server may know of a newer traveler.
      if error.code != "changed_elsewhere" or error.status is not none { fail error }
      fail calls.invalid(company.has_changed(wording.member_name(expedition, next.traveler_id)))
    }

    router.push("/games/{leg}")
  }

  <form class="card first-on-phone" key={next.number} on.submit={await carve(form)}>
    <PassageField text={edit @text}/>
    <p id="party" class="muted">
      "The party is {next.party.map(id => wording.member_name(expedition, id)).join(", ")}."
    </p>
    <button class="primary">"Carve it"</button>
  </form>
}
