// How the downloads of a promise divide up, and what they're worth in money.
import json { Json }
import ./rules

pub type Count = Int where it >= 0, "can't be negative"
pub type Positive = Int where it >= 1, "must be at least 1"
pub type Money = Decimal(2) where it >= 0, "can't be negative"

// The two ways to end a debt without delivering it.
pub type Settlement = refund | waiver

pub type Balance {
  pub readonly promised: Count,
  pub readonly delivered: Count = 0,
  pub readonly refunded: Count = 0,
  pub readonly waived: Count = 0,
  pub readonly outstanding: Count,
  // The part of `outstanding` that spots are expected to bring.
  pub readonly on_its_way: Count = 0,
}
  claim @delivered + @refunded + @waived + @outstanding == @promised
  claim @on_its_way <= @outstanding

pub Balance is Json

internal fn Balance.new(promised: Count) -> Balance {
  claim result.promised == promised and result.outstanding == promised and result.on_its_way == 0

  Balance { promised, outstanding: promised }
}

// Credits as many of the downloads as are outstanding, and returns how many that is.
internal fn Balance.deliver(edit self, downloads: Count) -> Count {
  claim result == min(downloads, old @outstanding)
  claim @delivered == old @delivered + result
  claim @promised == old @promised and @refunded == old @refunded and @waived == old @waived

  credited = min(downloads, @outstanding)
  @delivered += credited
  @outstanding -= credited
  @on_its_way = min(@on_its_way, @outstanding)
  credited
}

// Notes that these downloads are on their way, as far as they're needed.
internal fn Balance.anticipate(edit self, downloads: Count) {
  claim @on_its_way == min(old @on_its_way + downloads, @outstanding)
  claim self == Balance { ..old self, on_its_way: @on_its_way }

  @on_its_way += min(downloads, @outstanding - @on_its_way)
}

internal fn Balance.settle(edit self, how: Settlement, downloads: Count) {
  proved require downloads <= @outstanding
  claim @refunded == old @refunded + if how is :refund { downloads } else { 0 }
  claim @waived == old @waived + if how is :waiver { downloads } else { 0 }
  claim @promised == old @promised and @delivered == old @delivered
  claim @on_its_way <= old @on_its_way

  match how {
    :refund => @refunded += downloads
    :waiver => @waived += downloads
  }

  @outstanding -= downloads
  @on_its_way = min(@on_its_way, @outstanding)
}

internal fn Balance.plus(self, other: Balance) -> Balance {
  Balance {
    promised: @promised + other.promised,
    delivered: @delivered + other.delivered,
    refunded: @refunded + other.refunded,
    waived: @waived + other.waived,
    outstanding: @outstanding + other.outstanding,
    on_its_way: @on_its_way + other.on_its_way,
  }
}

// What a promise's refunds come to: those that were made, and one for all that's outstanding.
pub data RefundValues { made: Money, outstanding: Money }

// The running total is rounded, and not each refund, so many small ones cost the same as one.
internal fn Balance.refund_values(self, price: Money) -> RefundValues {
  require @promised >= 1
  claim rules.are_refund_values(result.made, result.outstanding, self, price)
  claim result.made + result.outstanding <= price
  claim if @delivered == 0 and @waived == 0 { result.made + result.outstanding == price }
  claim if @outstanding == 0 { result.outstanding == 0 }

  made = share(price, @refunded, @promised)
  in_all = share(price, @refunded + @outstanding, @promised)
  RefundValues { made, outstanding: in_all - made }
}

// Returns part / whole of the price, rounded up to a cent, in the sponsor's favor.
fn share(price: Money, part: Count, whole: Positive) -> Money {
  require part <= whole
  claim (result.units - 1) * whole < price.units * part <= result.units * whole

  price.mul_div(part, whole, :up) else panic("a share is no more than the price")
}
