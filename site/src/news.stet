// What has just happened, which the page mentions for a moment.
import ./events { Event }
import ./game
import ./sound

const news_lifetime = 1800
const refusal_lifetime = 3000

pub data News { key id: Int, at: Int, event: Event }

pub var recent: List<News> = []
var count = 0

// When an offer outside a plan was last refused, if no route or plan has been begun since.
var offer_refused_at: Int? = none

pub live has_refused_offer =
  game.phase != :over and @offer_refused_at is some(at) and game.shift.now - at < refusal_lifetime

// `events` are those of the tick that has just passed.
pub fn report(events: [Event]) {
  for event in events {
    sound.announce(event)

    // Two remarks at one table would be drawn on top of each other, so only the newer is kept.
    @recent.retain(news => news.event.table_number() != event.table_number())
    @count += 1
    @recent.push(News { id: @count, at: game.shift.now, event })
  }

  @recent.retain(news => game.shift.now - news.at < news_lifetime)
}

pub fn refuse_offer() { @offer_refused_at = game.shift.now }
pub fn forget_refusal() { @offer_refused_at = none }

pub fn clear() {
  @recent = []
  forget_refusal()
}
