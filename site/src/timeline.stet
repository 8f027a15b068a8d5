// Draws incidents side by side in time, so that their overlaps show. An incident that has leftovers
// trails a hatched tail, from when it let go of the oldest up to the present.
import locale
import ../../src/incidents { Summary }

// Anything earlier is cut off, so that one forgotten leftover doesn't squash the rest.
const longest_span = 168h

pub view Timeline(incidents: List<Summary>) {
  var now = Clock.now()
  live start = max(incidents.map(it => it.opened.at).min() else @now, @now - longest_span)

  task keep_time {
    restart on incidents

    loop {
      @now = Clock.now()
      await sleep(1m)
    }
  }

  <div class="timeline">
    for incident in incidents {
      opened = percent_along(incident.opened.at, @start, @now)
      ended = percent_along(incident.ended?.at else @now, @start, @now)
      <a href="/incidents/{incident.id}">{incident.title}</a>
      <div class="lane" role="img" aria-label={describe(incident)} title={describe(incident)}>
        <span
          class="bar"
          class.open={incident.ended is none}
          style.left="{opened}%"
          style.width="{ended - opened}%"
        ></span>
        if incident.oldest_leftover is some(since) {
          left = percent_along(since, @start, @now)
          <span class="tail" style.left="{left}%" style.width="{100 - left}%"></span>
        }
      </div>
    }
    <p class="axis"><span>{locale.date_time(@start)}</span><span>"Now"</span></p>
  </div>
  <p class="legend">
    <span><i class="bar open"></i>"Open"</span>
    <span><i class="bar"></i>"Ended"</span>
    <span><i class="tail"></i>"Its changes are still in place"</span>
  </p>
}

// The device's clock may be behind the server's, so `at` may be later than `end`.
fn percent_along(at: Moment, start: Moment, end: Moment) -> Int {
  if at >= end { return 100 }
  if at <= start { return 0 }
  (at - start).ms() * 100 / max((end - start).ms(), 1)
}

fn describe(incident: Summary) -> Text {
  opened = locale.date_time(incident.opened.at)
  leftovers = incident.leftover_count.with_noun("leftover", "leftovers")
  match incident.ended {
    some(ended) => "From {opened} to {locale.date_time(ended.at)}, with {leftovers}"
    none if incident.leftover_count > 0 => "Open since {opened}, with {leftovers}"
    none => "Open since {opened}"
  }
}
