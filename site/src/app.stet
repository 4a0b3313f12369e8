// The page: a title, the map, and a panel about the district in hand.
import icons { Icon }
import widgets/toasts
import widgets/tooltips
import ./backups
import ./board { Board }
import ./game
import ./help { HelpDialog }
import ./keys
import ./maps { MapsDialog }
import ./panel { Panel }
import ./shelf
import ./unsaved { UnsavedWarning }

// No handler, action or task changes a saved map, except by `Atlas.write`, which only writes in an
// open district, or by `Atlas.take_in`, each after joining the first release's save. The others
// here save which map was played last, and when a backup was saved.
claim never uses Storage.set except [shelf.write, shelf.take_in, game.remember_seed, backups.save]

view Page() {
  var shows_maps = false
  var shows_help = false

  <main class="app light" on.keydown={keys.press(event)}>
    <header>
      <h1>"The Endless Pencil Puzzle"</h1>
      <button class="ghost icon" aria-label="Maps" data-tip="Maps" on.click={@shows_maps = true}>
        <Icon name={icons.map}/>
      </button>
      <button
        class="ghost icon"
        aria-label="How to play"
        data-tip="How to play"
        on.click={@shows_help = true}
      >
        <Icon name={icons.circle_question_mark}/>
      </button>
    </header>
    <Board/>
    <div class="beside"><Panel/><UnsavedWarning/></div>
    if @shows_maps { <MapsDialog on.close={@shows_maps = false}/> }
    if @shows_help { <HelpDialog on.close={@shows_help = false}/> }
    <toasts.ToastList/>
    <tooltips.Tooltips/>
  </main>
}
