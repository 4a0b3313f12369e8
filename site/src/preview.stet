// The dialog that shows what a backup would change, and takes it in.
import page
import widgets/toasts
import ./dialogs { Question }
import ./rules/backup { Backup, Fault }
import ./rules/journey { Clash, Journey }
import ./rules/land { Land }
import ./rules/names { name_of }
import ./rules/sheet { mark_count }
import ./shelf

pub view PreviewDialog(backup: Backup, on.close) {
  // The clashes in which the player has chosen the backup's sheet.
  var yielded = List<Clash>()
  var has_no_room = false

  fn take_in() {
    @has_no_room = not shelf.take_in(backup, @yielded)
    if @has_no_room { return }
    toasts.show("The backup is taken in.", kind: :success)
    on.close()
  }

  <Question class="preview" title="This backup" on.close={on.close()}>
    // It takes the focus so that the keys can scroll it.
    <ul class="arrivals" tabindex="0" aria-label="Its maps" autofocus>
      for i, map in backup.left_out key i {
        <li class="left-out">
          <b class="seed">{map.seed}</b>
          <p>"Left out, because {reason_for(map.fault)}."</p>
        </li>
      }
      for _, theirs in backup.journeys {
        <Arrival theirs={theirs} yielded={edit @yielded}/>
      }
      if backup.journeys.is_empty() { <li><p>"It has no maps that can be taken in."</p></li> }
    </ul>
    if @has_no_room {
      <p class="alert warning" role="alert">
        "This browser has no room to save the result, so nothing was taken in."
      </p>
    }
    <footer>
      <button on.click={on.close()}>"Cancel"</button>
      <button class="primary" disabled={backup.journeys.is_empty()} on.click={take_in()}>
        "Take it in"
      </button>
    </footer>
  </Question>
}

table reason_for(fault: Fault) -> Str {
  :damaged      => "it's damaged"
  :odd_seed     => "typing couldn't give its seed"
  :out_of_reach => "it names a place that can't be reached from its clearing"
  :solved_sheet => "it has an unfinished sheet whose shading is already right"
}

view Arrival(theirs: Journey, edit yielded: List<Clash>) {
  live news = shelf.atlas.journey(theirs.seed).news_in(theirs, @yielded)

  <li>
    <b class="seed">{theirs.seed}</b>
    <p>
      if @news.changes_map()
          or not @news.clashes.is_empty()
          or not shelf.atlas.journeys.has(theirs.seed) {
        "{@news.districts.size.with_noun("new district")}, "
        "and {@news.sheets.size.with_noun("sheet")} would change."
      } else {
        "There's nothing new."
      }
    </p>
    for clash in @news.clashes key clash.place {
      <Choice clash={clash} yielded={edit @yielded}/>
    }
  </li>
}

view Choice(clash: Clash, edit yielded: List<Clash>) {
  var group = page.uuid()

  <fieldset class="clash">
    <legend>
      {name_of(Land(clash.seed), clash.place)} " "
      <small class="muted">{clash.place.directions()}</small>
    </legend>
    <p>
      "The sheets clash: {mark_count(clash.mine).with_noun("mark")} here, "
      "and {mark_count(clash.theirs)} in the backup."
    </p>
    <div class="row">
      <label>
        <input
          type="radio"
          name="clash-{@group}"
          checked={not @yielded.has(clash)}
          on.change={@yielded.retain(it => it != clash)}
        />
        "Keep mine"
      </label>
      <label>
        <input
          type="radio"
          name="clash-{@group}"
          checked={@yielded.has(clash)}
          on.change={@yielded.push(clash)}
        />
        "Use the backup's"
      </label>
    </div>
  </fieldset>
}
