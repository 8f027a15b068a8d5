// The first screen: what needs putting back, and what the open incidents still need.
import widgets/relative_time { RelativeTime }
import ../../src/account
import ../../src/incidents { Summary }
import ../../src/overview { Overview }
import ../../src/standing { Standing }
import ./change_form { LogChangeButton }
import ./checklist { Checklist }
import ./incident_forms { OpenIncidentButton }
import ./layout { Shell }
import ./parts { Value }
import ./timeline { Timeline }

view OverviewScreen() at "/" in Shell {
  live me = await Server.account.me()
  live overview = await Server.overview.get()
  live open = @overview.recent.filter(incident => incident.ended is none)

  <title>"Overview"</title>
  <header>
    <h1>"Overview"</h1>
    if @me.may_work {
      <div class="row">
        <OpenIncidentButton class.primary={@open.is_empty()}/>
        <LogChangeButton hidden={@open.is_empty()}/>
      </div>
    }
  </header>
  if @overview.setting_count == 0 {
    <GettingStarted may_supervise={@me.may_supervise}/>
  } else {
    <Figures overview={@overview} open_count={@open.size}/>
  }

  // This is always drawn, so that it knows which steps there were when the screen was loaded.
  <Checklist
    heading="To restore"
    due={@overview.due}
    may_work={@me.may_work}
    empty={if @overview.setting_count == 0 { "" } else { "Every setting is at its proper value." }}
  />
  <section>
    <h2>"Open incidents"</h2>
    if @open.is_empty() { <p class="muted">"None. It's a quiet shift."</p> }
    <div class="incident-cards">
      for incident in @open {
        <IncidentCard
          incident={incident}
          needed={@overview.needed.filter(it => it.needed_by?.id == incident.id)}
        />
      }
    </div>
  </section>
  if not @overview.recent.is_empty() {
    <section><h2>"How they overlap"</h2><Timeline incidents={@overview.recent}/></section>
  }
}

view GettingStarted(may_supervise: Bool) {
  <div class="empty getting-started">
    if may_supervise {
      <p>
        "Begin by listing the settings that get changed in an emergency, with their normal values."
      </p>
      <p class="row">
        <a class="button" href="/settings">"List the settings"</a>
        <a class="button" href="/people">"Invite your engineers"</a>
      </p>
    } else {
      <p>"A supervisor has to list the settings before any changes can be logged."</p>
    }
  </div>
}

view Figures(overview: Overview, open_count: Int) {
  live leftovers = overview.due.filter_map(it => it.cause?.as_leftover())
  live held_count = overview.needed.count(it => it.status is :held)

  <dl class="stats">
    <div>
      <dt>"To restore"</dt>
      <dd class.warning={not overview.due.is_empty()}>{overview.due.size}</dd>
      if @leftovers.first() is some(oldest) {
        <dd>"The oldest was left " <RelativeTime at={oldest.since} is_past={true}/></dd>
      }
    </div>
    <div><dt>"Changed, and still needed"</dt><dd>{@held_count}</dd></div>
    <div>
      <dt>"At normal"</dt><dd>{overview.setting_count - overview.due.size - @held_count}</dd>
    </div>
    <div><dt>"Open incidents"</dt><dd>{open_count}</dd></div>
  </dl>
}

view IncidentCard(incident: Summary, needed: List<Standing>) {
  <article class="card incident-card">
    <hgroup>
      <h3><a href="/incidents/{incident.id}">{incident.title}</a></h3>
      <p>
        "#{incident.id} · Opened by {incident.opened.by} "
        <RelativeTime at={incident.opened.at} is_past={true}/>
      </p>
    </hgroup>
    if needed.is_empty() {
      <p class="muted">"It doesn't decide any setting's value right now."</p>
    }
    <ul>
      for setting in needed {
        <li>
          <div>
            <a href="/settings/{setting.id}">{setting.name}</a> " "
            <span class="muted">{setting.system}</span>
          </div>
          if setting.status is :due { <span class="badge warning">"Not set yet"</span> }
          <Value of={setting.proper}/>
        </li>
      }
    </ul>
  </article>
}
