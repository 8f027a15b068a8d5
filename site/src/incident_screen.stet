// One incident: what it has changed while it's open, and what to put back once it has ended.
import calls
import icons { Icon }
import widgets/dialog
import ../../src/account
import ../../src/incidents { IncidentPage }
import ./change_form { LogChangeButton }
import ./change_lists { IncidentChanges }
import ./checklist { Checklist }
import ./checklist_items { Ending }
import ./hold_list { HoldList }
import ./incident_forms { IncidentEditor }
import ./incidents_screen { IncidentBadge }
import ./layout { Shell }
import ./log_lines { History }
import ./parts { When }
import ./plan_lists { NothingToDo, Preview }

view IncidentScreen(id: Int) at "/incidents/{id}" in Shell {
  live me = await Server.account.me()
  live page = await Server.incidents.one(id)
  live incident = @page.summary
  var ended_here: Int? = none  // The revision that ending it on this screen gave it.
  live ending =
    @incident.ended.map(it => Ending { at: it.at, is_own: @ended_here == @page.version.revision })

  <title>{@incident.title}</title>
  <header>
    <hgroup>
      <h1>"{@incident.title} " <IncidentBadge incident={@incident}/></h1>
      <p>
        "#{id} · Opened by {@incident.opened.by}, " <When at={@incident.opened.at}/>
        if @incident.ended is some(ended) { " · Ended by {ended.by}, " <When at={ended.at}/> }
      </p>
    </hgroup>
    if @me.may_work {
      <IncidentButtons page={@page} on.end={@ended_here = value}/>
    }
  </header>
  if not @page.details.notes.is_blank() { <p class="note">{@page.details.notes}</p> }
  <Checklist
    heading="To restore"
    due={@page.plan.restore}
    may_work={@me.may_work}
    ending={@ending}
    empty={
      if @incident.ended is none {
        ""
      } else {
        "There's nothing left to restore for this incident."
      }
    }
  />
  if @incident.ended is not none { <NothingToDo plan={@page.plan}/> }

  // This is always drawn, so that a step that someone has begun outlasts the incident's reopening.
  <Checklist
    heading="Leftovers from other incidents"
    due={if @incident.ended is none { [] } else { @page.plan.leftovers }}
    may_work={@me.may_work}
    ending={@ending}
  />
  if @me.may_work { <HoldList holds={@page.holds} is_for_setting={false}/> }
  <section>
    <h2>"Changes"</h2>
    <IncidentChanges changes={@page.changes}/>
  </section>
  <div class="columns">
    if @page.preview is some(preview) { <Preview plan={preview}/> }
    <History lines={@page.history} search={@incident.title} is_for_setting={false}/>
  </div>
}

// `on.end` gives the revision that ending the incident here gave it.
view IncidentButtons(page: IncidentPage, on.end: Int) {
  live decision = calls.deciding_on(page.version)
  var is_editing = false

  action end() {
    skip if running

    count = page.preview?.restore.size else 0
    detail = "That leaves {count.with_noun("setting", "settings")} to restore."
    if await dialog.confirm("End {page.summary.title}?", detail: detail, accept: "End it") {
      seen = @decision.seen
      await Server.incidents.end(seen)

      // An ending raises the revision by just one, which `incidents.end` claims.
      await on.end(seen.value.revision + 1)
    }
  }

  action reopen() {
    skip if running

    has_let_go = page.changes.any(it => {
      it.fate is :released(_, _) or it.incident.id != page.summary.id
    })

    unless = if has_let_go { ", unless they were released or handed over" } else { "" }
    detail = "Its changes will count again{unless}. Any that were put back will be listed, to be made again."
    if await dialog.confirm("Reopen {page.summary.title}?", detail: detail, accept: "Reopen it") {
      await Server.incidents.reopen(@decision.seen)
    }
  }

  <div class="row">
    <button class="ghost" on.click={@is_editing = true}><Icon name={icons.pencil}/>"Edit"</button>
    if page.summary.ended is none {
      <button on.click={end()}><Icon name={icons.flag}/>"End incident"</button>
    } else {
      <button on.click={reopen()}>"Reopen"</button>
    }
    <LogChangeButton incident_id={page.summary.id} hidden={page.summary.ended is not none}/>
  </div>
  if @is_editing {
    <IncidentEditor id={page.summary.id} details={page.details} on.close={@is_editing = false}/>
  }
}
