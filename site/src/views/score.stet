// How many of a level's ways have been found, and its stars.
import icons { Icon }
import ../rules/collection { Score }
import ./wording

pub view ScoreLine(score: Score) {
  <span class="score">
    <span class.complete={score.found == score.ways}>{wording.ways(score)}</span>
    " "
    <span class="stars"><Star is_lit={score.stars > 0}/>{wording.stars(score)}</span>
  </span>
}

pub view Star(is_lit: Bool) {
  <span class="star" class.lit={is_lit}><Icon name={icons.star}/></span>
}
