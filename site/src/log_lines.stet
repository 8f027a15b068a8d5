// Entries from the log, as the log's screen and others draw them.
import ../../share/entry_kinds { Kind }
import ../../src/history { Line }
import ./parts { Transition, Value, When }

// The latest entries about one setting or incident. `search` finds the rest in the log.
pub view History(lines: List<Line>, search: Str, is_for_setting: Bool) {
  <section aria-label="History">
    <header><h2>"History"</h2><a href="/log?search={search}">"Search the log"</a></header>
    <ul class="list history">
      for line in lines {
        <li>
          <div>
            <KindBadge kind={line.kind}/> " "
            {subject(line, is_for_setting)}
            <small>
              if not is_for_setting and line.setting is some(setting) { "{setting.system} · " }
              "{line.signed.by}, " <When at={line.signed.at}/>
              // An incident's screen has each change's reason in its list of changes.
              if (is_for_setting or line.kind is not :changed) and not line.note.is_blank() {
                " · {line.note}"
              }
            </small>
          </div>
          <Values line={line}/>
        </li>
      }
    </ul>
  </section>
}

fn subject(line: Line, is_for_setting: Bool) -> Text {
  (setting, incident) = (line.setting?.name else "", line.incident?.title else "")
  receiver = line.receiver else return if is_for_setting { incident } else { setting }
  "{if is_for_setting { "" } else { setting }} from {incident} to {receiver.title}".trim()
}

pub view KindBadge(kind: Kind) {
  <span
    class="badge"
    class.primary={kind is :changed}
    class.success={kind is :restored}
    class.warning={kind is :withdrawn | :confirmation_withdrawn | :new_normal}
  >
    {kind.label}
  </span>
}

pub view Values(line: Line) {
  match (line.from, line.to) {
    (some(from), some(to)) => <Transition from={from} to={to}/>
    (some(from), none) => <del><Value of={from}/></del>
    (none, some(to)) => <Value of={to}/>
    (none, none) => {}
  }
}
