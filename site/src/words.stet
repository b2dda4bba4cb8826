// The page's words for things.
import ./rules/bank { Shop }
import ./rules/ledger { Verdict }

pub table worker(shop: Shop) -> Str {
  :painter => "Painter"
  :saddlers => "Saddlers"
}

pub table bank_name(shop: Shop) -> Str {
  :painter => "Painter’s bank"
  :saddlers => "Saddlers’ bank"
}

pub fn stops(shop: Shop, count: Int) -> Text {
  match shop {
    :painter => count.with_noun("wash", "washes")
    :saddlers => count.with_noun("tea break", "tea breaks")
  }
}

pub fn verdict(given: Verdict) -> Text {
  outcome = if given.tally.has_rosette() { "A rosette, and three stalls’ timber!" } else { "That earns one stall’s timber." }
  job = if given.shop == :painter { "painted" } else { "saddled" }
  "{given.breed.title} {job}, with {stops(given.shop, given.tally.stops)}. {outcome}"
}

