// The year, the season, and the monsoons that are coming.
import icons { Icon }
import ./outlook
import ./rules/weather { Monsoon }
import ./showing

pub view Almanac() {
  <section class="panel almanac" aria-label="Almanac">
    <h1>"The Bridge We Grew"</h1>
    <p class="date">
      <strong>"Year {showing.shot?.year else showing.game.year}"</strong>
      " "
      <span>
        if showing.shot is some(shot) {
          {shot.season?.title else "Looking back"}
        } else {
          "Dry season"
        }
      </span>
    </p>
    <dl>
      <ComingMonsoon
        label="This monsoon"
        monsoon={showing.game.monsoon_after(0)}
        at_risk={outlook.red.size}
      />
      <ComingMonsoon
        label="The next"
        monsoon={showing.game.monsoon_after(1)}
        at_risk={outlook.amber.size}
      />
    </dl>
  </section>
}

view ComingMonsoon(label: Str, monsoon: Monsoon, at_risk: Int) {
  <div class="forecast {monsoon.name}">
    <dt>{label}</dt>
    <dd>
      match monsoon {
        :gentle => <Icon name={icons.cloud_drizzle}/>
        :steady => <Icon name={icons.cloud_rain}/>
        :heavy => <Icon name={icons.cloud_rain_wind}/>
        :fierce => <Icon name={icons.cloud_lightning}/>
      }
      {monsoon.name}
    </dd>
    if at_risk > 0 { <dd class="at-risk">"{at_risk} at risk"</dd> }
  </div>
}
