// The season at a glance: a mudball for each day that's left, and the forecast.
import icons { Icon }
import ../game
import ../rules/season { flood_day, mudballs }
import ../rules/weather { weather_on }

pub table day_name(day: Int) -> Text {
  0                => "The start"
  season.flood_day => "The flood"
  else             => "Day {day}"
}

pub view Calendar() {
  live thrown = mudballs - game.mudballs_left

  <div class="calendar">
    <p>
      <strong id="day">{day_name(game.season.day)}</strong>
      <span id="left">"{game.mudballs_left.with_noun("mudball", "mudballs")} left"</span>
      // On a phone the meter is out of sight, below the creek.
      <span class="area">
        "{game.season.island.size} of {game.season.creek.stretch.lodge_area} sq ft"
      </span>
    </p>
    <ol aria-label="Forecast">
      for day in 1..=mudballs {
        <li class.today={day == game.season.day} data-tip="Day {day}: {weather_on(day).name}">
          if weather_on(day) is :rain { <Icon class="rain" name={icons.cloud_rain}/> }
          <span class="ball" class.thrown={day <= @thrown}></span>
        </li>
      }
      <li class="flood" class.today={game.season.day == flood_day}>
        <Icon name={icons.cloud_lightning}/>
        "Flood"
      </li>
    </ol>
  </div>
}
