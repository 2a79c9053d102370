// How the five mornings' trails compare with the sketch.
import icons { Icon }
import ./game
import ./pond_picker { open_a_wild_pond }
import ./rating { Rating }
import ./rules/levels { challenge, level_after }
import ./rules/likeness { Percent, stars }
import ./sharing { LinkField, shared_link }

table remark(stars: Int, has_strays: Bool) -> Str {
  3 | _     => "Stone for stone, that's the sketch."
  2 | true  => "Close. The red stretches are off the sketch."
  2 | false => "Close. Your trails keep to the sketch, but leave some of it out."
  1 | _     => "There's a likeness. A hint will say which night went astray."
  _ | _     => "Fine trails, but not the ones in the sketch."
}

fn address_of_challenge() -> Href { game.address_of(challenge(game.level, game.season.winds())) }

pub view Verdict(percent: Percent) {
  live shared = shared_link()

  <section class="panel verdict" aria-label="The verdict">
    <header>
      <h2 id="score" tabindex="-1" autofocus>"{percent}% match"</h2>
      <Rating count={stars(percent)}/>
    </header>
    <p>{remark(stars(percent), game.marks.any(mark => not mark.strays.is_empty()))}</p>
    <ul>
      for mark in game.marks {
        <li class.perfect={mark.likeness.is_perfect()}>
          "{mark.name} " <b>"{mark.likeness.percent()}%"</b>
        </li>
      }
    </ul>
    <div class="actions">
      <button on.click={game.replay()}><Icon name={icons.play}/>"Watch again"</button>
      <button on.click={game.start_over()}><Icon name={icons.rotate_ccw}/>"Start over"</button>
      <button on.click={@shared.share(address_of_challenge())}>
        <Icon name={icons.link}/>"Challenge a friend"
      </button>
      if level_after(game.level.id) is some(next) {
        <a class="button primary" href={game.address_of(next)}>
          "Next pond"<Icon name={icons.arrow_right}/>
        </a>
      } else {
        <button class="primary" on.click={open_a_wild_pond()}>
          "A wild pond"<Icon name={icons.arrow_right}/>
        </button>
      }
    </div>
    <LinkField label="This link has your trails as its sketch" shared={@shared}/>
  </section>
}
