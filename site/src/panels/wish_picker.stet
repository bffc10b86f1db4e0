// Chooses between free play and this stretch's wishes.
import icons { Icon }
import ../game
import ../moves
import ../records
import ../rules/wishes { Wish }

pub view WishPicker() {
  <div class="wishes">
    <div role="group" aria-label="Wish">
      <Choice wish={none}/>
      for wish in Wish.all.filter(wish => wish.stretch == game.season.creek.stretch) {
        <Choice wish={wish}/>
      }
    </div>
    <p id="goal" class="muted">{goal_of(game.season.wish)}</p>
  </div>
}

view Choice(wish: Wish?) {
  <button
    id={wish?.name else "free_play"}
    aria-pressed={wish == game.season.wish}
    on.click={moves.make(:choose_wish(wish))}
  >
    {wish?.title else "Free play"}
    if wish is some(offered) and records.was_granted(offered) {
      <span class="star"><Icon name={icons.star} aria-label="Granted"/></span>
    }
  </button>
}

fn goal_of(wish: Wish?) -> Str {
  chosen = wish else return "Build anywhere, or pick a wish."
  if chosen.buoy is not none { return "Reach the stake, and keep the buoy afloat." }
  if chosen.stakes.size > 1 {
    "Reach both stakes with one island."
  } else {
    "Bring the island to the stake."
  }
}
