// What's printed under each map about the island.
import ../drawing/paths
import ../wording
import ./close_up { CloseUp }
import ./comparison
import ./state
import ./survey { Survey }
import ./yardstick { Yardstick }

pub view Reading(survey: Survey) {
  live close = CloseUp(state.current, state.traced, survey.map)

  <div class="reading" class.has-share={comparison.other is not none}>
    <svg viewBox={paths.view_box(@close.reach)} aria-hidden="true">
      <path class="island" d={@close.apparent.map(piece => paths.through(piece)).join("")}/>
      <path
        class="truth"
        d={@close.truth.map(coast => paths.through(coast + [coast[0]])).join("")}
      />
    </svg>
    <div>
      <p class="apparent">
        if survey.growth is some(growth) {
          // The area is worked out from the rounded growth, so that the two figures agree.
          <b class.true={growth.round_to(2) == 1.0}>"×{wording.rounded(growth)}"</b>
          " "
          <span>"looks like {wording.area(growth.round_to(2) * state.current.true_area())}"</span>
        } else {
          <b>"×∞"</b> " " <span>"it would never end"</span>
        }
      </p>
      if comparison.other is some(other) { <p class="share">{describe_share(survey, other)}</p> }
      <p class="detail">{describe_angles(survey) + describe_cuts(survey)}</p>
    </div>
  </div>
}

fn describe_share(survey: Survey, other: Yardstick) -> Text {
  share = other.apparent_share(state.current, survey) else return "Can't be compared here"
  "Looks {wording.share(share)} of {other.name()}"
}

fn describe_angles(survey: Survey) -> Text {
  if survey.map.keeps == :angles { return "Angles are true" }
  "Angles off by up to {survey.angle_error.ceil().to_fixed(0)}°"
}

fn describe_cuts(survey: Survey) -> Text {
  if state.traced.any(coast => coast.runs_off(survey.map)) { return " · runs off the map" }
  if state.traced.any(coast => coast.is_split_on(survey.map)) { " · split" } else { "" }
}
