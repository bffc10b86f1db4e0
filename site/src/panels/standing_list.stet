// How each stake and buoy stands. It sits against the creek, so that a phone shows both at once.
import icons { Icon }
import ../advice { describe_standing, name_of }
import ../game

pub view StandingList() {
  wish = game.season.wish else return

  // A screen reader waits for the morning, and doesn't read out each grain that settles.
  <ul
    id="standing"
    aria-label="Standing"
    aria-live="polite"
    aria-busy={game.season.phase is :flowing}
  >
    for marker in game.markers key marker.cell {
      <li class.met={marker.is_met()}>
        <Icon name={if marker.is_met() { icons.circle_check } else { icons.circle_dashed }}/>
        <span>
          <strong>"{name_of(marker, wish)}: "</strong>{describe_standing(marker.standing)}
        </span>
      </li>
    }
  </ul>
}
