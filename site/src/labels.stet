// How the screens word and color the things that several of them show.
import locale
import ../../share/pricing { Usd }
import ../../src/bids { BidStatus }
import ../../src/sale { LossReason, Stage }
import ../../src/valuation { Range }

pub fn dollars(amount: Usd) -> Text { locale.money(amount, "USD") }

pub fn dollar_range(range: Range) -> Text {
  if range.low == range.high {
    dollars(range.low)
  } else {
    "{dollars(range.low)} – {dollars(range.high)}"
  }
}

pub table stage_label(stage: Stage) -> Str {
  :bidding => "Out to bid"
  :awarded => "Winner named"
  :ordered => "Ordered"
  :lost    => "No order"
}

pub view StageBadge(stage: Stage) {
  <span
    class="badge"
    class.primary={stage is :bidding}
    class.warning={stage is :awarded}
    class.success={stage is :ordered}
  >
    {stage_label(stage)}
  </span>
}

table status_label(status: BidStatus) -> Str {
  :bidding   => "Bidding"
  :won       => "Won the job"
  :ordered   => "Ordered"
  :no_order  => "Won, no order"
  :closed    => "Closed"
  :withdrawn => "Withdrawn"
}

pub view BidBadge(status: BidStatus) {
  <span
    class="badge"
    class.primary={status is :bidding}
    class.warning={status is :won}
    class.success={status is :ordered}
  >
    {status_label(status)}
  </span>
}

pub table reason_label(reason: LossReason) -> Str {
  :competitor      => "The order went to a competitor"
  :unquoted_winner => "A contractor that we didn't quote won"
  :canceled        => "The project was canceled or shelved"
  :duplicate       => "It's the same job as another project"
}
