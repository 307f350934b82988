// Tells what happened at a fence.
import ../../share/fence { Outcome, Share }
import ./words

pub fn headline(outcome: Outcome) -> Str {
  match (outcome.far.sheep_count, outcome.near.sheep_count) {
    (0, _) => "Standoff! Nobody led, so nobody moved."
    (_, 0) => "Stampede! The whole flock went over."
    (1, _) => "A lone leap. Nobody followed."
    else => "The flock splits."
  }
}

pub fn of_wave(outcome: Outcome, wave: Int) -> Text {
  jumpers = outcome.fates.filter(fate => fate.wave == wave).map(fate => fate.sheep)
  "{words.names(jumpers)} {verb(is_first: wave == 1, is_alone: jumpers.size == 1)}."
}

table verb(is_first: Bool, is_alone: Bool) -> Str {
  true  | true  => "leads, and pays a point"
  true  | false => "lead, and pay a point each"
  false | true  => "follows"
  false | false => "follow"
}

pub fn of_share(share: Share) -> Text {
  if share.sheep_count == 0 { return "Nobody is there to eat its {share.clover} clover." }
  if share.sheep_count == 1 { return "One sheep eats all {share.clover} clover." }
  rest: Text = if share.discarded == 0 { "" } else { ", with {share.discarded} discarded" }
  "{share.clover} clover ÷ {share.sheep_count} sheep = {share.per_sheep} each{rest}."
}
