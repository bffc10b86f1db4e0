import widgets/dialog
import widgets/tooltips
import ./advice { advice_for }
import ./diary
import ./game
import ./moves
import ./other_pages
import ./panels/calendar { Calendar }
import ./panels/island_meter { IslandMeter }
import ./panels/ledger { Ledger }
import ./panels/player { Player }
import ./panels/standing_list { StandingList }
import ./panels/stretch_picker { StretchPicker }
import ./panels/toolbar { Toolbar }
import ./panels/verdict { Verdict }
import ./panels/wish_picker { WishPicker }
import ./records
import ./scene { Scene }

// A season under way is never given up unless the player is asked first.
claim before moves.start(_, _) { dialog.confirm returned true or not game.is_under_way }
claim never uses game.replace_season except [moves.start, other_pages.take_up]

// A page that has fallen behind saves and marks nothing.
claim before diary.write(_) { other_pages.take_up called }
claim before records.note(_, _) { diary.is_behind returned false }
claim before records.note_granted(_) { diary.is_behind returned false }

view Page() {
  <main>
    <header>
      <hgroup>
        <h1>"Mudballs in the Creek"</h1>
        <p>"A muskrat needs an island. You have twenty throws, and the current does the rest."</p>
      </hgroup>
      <StretchPicker/>
    </header>
    <WishPicker/>
    <div class="play">
      if game.outcome is some(outcome) { <Verdict outcome={outcome}/> } else { <Calendar/> }
      <StandingList/>
      <Scene/>
      if game.season.phase is :over { <Player/> } else { <Toolbar/> }
    </div>
    <aside>
      <IslandMeter/>
      <section class="card">
        <h2>"The muskrat says"</h2>
        <p id="advice" role="status">{advice_for(game.season, is_wish_new: game.is_wish_new)}</p>
      </section>
      <Ledger/>
    </aside>
    <footer class="muted">
      "After the flood, the lodge goes on the largest dry patch that touches neither bank. "
      <span class="wide-only">
        "To play by keys, Tab to the creek, aim with the arrows and throw with Enter."
      </span>
    </footer>
    <dialog.ConfirmDialog/>
    <tooltips.Tooltips/>
  </main>
}
