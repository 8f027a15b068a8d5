// One setting: where it stands, and why.
import icons { Icon }
import ../../src/account
import ../../src/catalog
import ./change_form { LogChangeButton }
import ./change_lists { Layers }
import ./checklist { Checklist }
import ./confirmation_parts { LatestConfirmation }
import ./hold_list { HoldList }
import ./layout { Shell }
import ./log_lines { History }
import ./setting_forms { NormalEditor, SettingEditor }

type Editor = details | normal

view SettingScreen(id: Text) at "/settings/{id}" in Shell {
  live me = await Server.account.me()
  live page = await Server.catalog.one(id)
  live setting = @page.standing
  var editor: Editor? = none

  <title>{@setting.name}</title>
  <header>
    <hgroup>
      <h1>{@setting.name}</h1>
      <p>
        {@setting.system}
        if @page.details.is_retired { " · Retired" }
      </p>
    </hgroup>
    if @me.may_supervise {
      <button class="ghost" on.click={@editor = :details}><Icon name={icons.pencil}/>"Edit"</button>
      <button on.click={@editor = :normal}>"Change normal value"</button>
    }
    if @me.may_work {
      <LogChangeButton setting_id={id} hidden={@setting.is_retired}/>
    }
  </header>
  <dl
    class="stats"
    class.long={[@setting.actual, @setting.proper, @setting.normal].any(it => it.size > 16)}
  >
    <div><dt>"Set to"</dt><dd>{@setting.actual}</dd></div>
    <div><dt>"Proper value"</dt><dd>{@setting.proper}</dd></div>
    <div><dt>"Normal value"</dt><dd>{@setting.normal}</dd></div>
  </dl>
  <Checklist
    heading="To restore"
    due={if @setting.status is :due { [@setting] } else { [] }}
    may_work={@me.may_work}
  />
  <section>
    <h2>"Why that's the proper value"</h2>
    <Layers changes={@page.layers} normal={@setting.normal}/>
  </section>
  if @me.may_work { <HoldList holds={@page.holds} is_for_setting={true}/> }
  <LatestConfirmation confirmed={@page.confirmed}/>
  if not @page.details.instructions.is_blank() {
    <section>
      <h2>"Where to change it"</h2>
      <p class="note">{@page.details.instructions}</p>
    </section>
  }
  <History lines={@page.history} search={@setting.name} is_for_setting={true}/>

  if @editor is some(:details) {
    <SettingEditor id={id} details={@page.details} on.close={@editor = none}/>
  } else if @editor is some(:normal) {
    <NormalEditor setting={@setting} on.close={@editor = none}/>
  }
}
